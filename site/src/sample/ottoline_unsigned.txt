The disappearance of the trifle is not, in the opinion of the present writer, a mystery. The dish, which was left on the second shelf of the pantry in full view of the corridor, was of a size which invited comment. The door was not locked. The key, which has been missing since the visit of the bishop, would not in any case have deterred a person of resolution. As to the spoon which was found in the library, the presence of custard on the handle is evidence of nothing but the decline of standards in the scullery. The quantity of sherry in the lower layer was, for the record, inadequate.

The garden at Quillby, which has been in the care of my family since the reign of the third George, is not a place of recreation. It is the result of two centuries of argument with the climate, in the course of which neither party has given ground. Visitors who arrive in the hope of a lawn are directed to the village.

The chief ornament of the east terrace is the mulberry, which was planted by the second baronet in a fit of remorse, the cause of which is not recorded. Of the original roses only seven survive. The remainder were lost in the winter of the great frost, or to the enthusiasm of a curate, which proved the more destructive of the two. My grandmother did not speak of either calamity, although she kept the pruning knife in the drawer of her writing table for the rest of her life.

The management of the kitchen garden is a matter of some delicacy. The head gardener, whose opinion of the household is not high, regards the removal of any vegetable as a species of theft. The cook is of the contrary view. The correspondence between them, which now fills the greater part of a trunk, is conducted in the third person, by way of the boy who cleans the boots.

Of the peacocks the less said the better. They were the gift of an admiral, to whom my mother had not been kind, and the purpose of the gift became clear at dawn on the first of May. The descendants of the original pair now occupy the roof of the orangery, from which they survey the approach of the postman with the attention of creditors.

It is the custom of the house to open the grounds on the last Saturday of June, for the benefit of the church tower, the condition of which has been desperate throughout my lifetime. The public is admitted at the north gate. The taking of cuttings is not permitted, nor is the offering of advice. Tea is served in the shade of the cedar, at a price which reflects the dignity of the tree rather than the strength of the tea. By six the last of the motor cars has gone, and the garden resumes the silence for which it was designed.

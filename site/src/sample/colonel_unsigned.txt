At midnight there was a noise on the stairs. Two of us went down with a torch and a poker. We took up a position at the pantry door. There was a foot sticking out from a row of coats, but we let it be. On a shelf was a trifle, short of a few cherries, in an exposed spot with no guard on it. We had a duty. We moved it to a place of safety, with a spoon. It was a long night, and at two we were forced to draw on supplies. By dawn there was a clean bowl. It was a sad loss, but we had held the position.

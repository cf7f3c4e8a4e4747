The writer of this note has no wish to be recognized, and is taking great care to sound like a member of the aristocracy. The trifle, which was the work of an entire afternoon, is not the property of the first person to come down the stairs. If you have the bowl, you are to put it back. The return of the spoon, which is one of a set, would also be welcome. No questions will be asked. But you will be feeling very poorly if you ate all of that, dear, so do have some ginger, and wrap up warm if you go out.

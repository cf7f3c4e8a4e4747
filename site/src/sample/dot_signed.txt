Now, dear, you asked how to make pastry, and it is very simple if you do as you are told. You want your butter very cold and your hands colder. If you have warm hands it is no disgrace, but you will have to be quick, or you can marry someone chilly and have them do it for you. This is what your uncle is for. You rub it in until it looks like crumbs, and that is when you stop.

You will be tempted to add more water. Everybody is. If it seems too dry it is probably right, and if it seems right it is very likely ruined. You must be gentle with it, as you would be with a nervous guest, and you must let it have a rest for half an hour. You can have one as well. This is a very good time to ring your mother, if you have anything to tell her that is fit to hear.

When you come to roll it, be firm and go one way. If it sticks, you have been stingy with your flour. If it cracks, you can patch it, and nobody is to know, for that is what custard is for. Your oven should be very hot, and you are not to keep opening it to look. It is like being in love, dear. If you have to check every two minutes, it is not going very well.

As for your other question, it is really none of my business, but you did ask. If he is kind to waiters and can be left alone with a baby or a bonfire, you could do very much worse. If he tells you that he is complicated, you are to put your coat on. It is very nice to be swept off your feet, but you will have to be put down somewhere, and it is as well to have a look at where that is.

Do be sure to wear your vest, for it is very damp where you are, whatever you say. You will find ten pounds in this envelope, and it is to be spent on something silly or I shall be very cross. If you have any pie left over you can bring it on Sunday, and you can bring him too, if he is still going. That is all for now, as this pen is running out.

We left camp at five. There was a frost on the tents and a bad smell from the stove. Hobbs had a blister. We gave him a pin and a biscuit, but he was a poor patient, and we lost an hour. By seven we were on a ridge with a fine view of a cloud. Carstairs took a bearing. It was wrong, but he was a sensitive man, so we followed it.

At noon we came on a river. It was on no map. We had a rope, but it was at camp, with a note on it reminding us to bring it. We crossed at a shallow place that turned out to be a deep place. Hobbs lost a boot. I lost a ham. We held a short service for the ham and pushed on with wet legs, at a steady pace, in a thoughtful mood.

At three we met a goat. It was on a ledge, and we wanted the ledge. Carstairs had a way with animals, or said he had. He went forward with a friendly word and came back at speed. We tried a flanking move, but it was an experienced goat. At four we withdrew with one hat fewer. Morale was low, but we had a tin of peaches, and there was a brief rally until we looked for a tin opener.

We made a second camp on a slope. It was a mistake. We went to sleep at the top and woke at the bottom, in a heap, with Hobbs underneath. There was a gale on Tuesday and a worse one on Wednesday. We played whist with a short pack. On Thursday a man came by on a bicycle, with a basket, and told us we were a mile from a hotel. We had seen its lights, but Carstairs had put them down as a planet.

We reached the summit on Friday, at ten, by a path with a handrail. There was a bench. On it was a woman with a baby and a flask. We planted a flag, but she asked us to move it, as it was in her light. We shook hands all round and were down by lunch. It was a hard campaign, but we had no deaths, and I was given a small medal by a club I had founded.

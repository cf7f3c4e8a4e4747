Okay so I did go downstairs, but I only wanted some water and I didn't even put the light on. And I wasn't thinking about trifle at all, I just opened a door and there it was, and one cherry was a bit crooked so I straightened it. And then it looked worse so I ate it, and then the other side didn't match. So I had maybe four cherries and I feel awful and I haven't slept. But I didn't take the whole thing! I heard somebody coming and I just panicked and hid behind the coats, and then I couldn't get out until breakfast.

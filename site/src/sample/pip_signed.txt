So I missed the train, and I know I always say it wasn't my fault, but this time it honestly wasn't. I left early and I had my ticket and my sandwich and everything, and then I saw a dog. He was just sitting outside the chemist looking so tragic, and I couldn't just walk past, so I stopped and said hello and then he ate my sandwich. And I didn't even mind! I just stood there and watched him and felt sort of honored.

So then I ran, and I don't run, I haven't run since school, and my bag came open and all my socks went everywhere. And this lovely man helped me and I kept saying sorry and he kept handing me socks, and then I heard the whistle and I just knew. So I sat down and had a little cry and a bun, and then I felt so much better that I had another bun and missed my next train too.

Anyway I got a bus. I didn't check where it was going, I just liked the driver, and I fell asleep and woke up by the sea. And I wasn't meant to be anywhere near the sea! So I rang my sister and she didn't even sound surprised, she just sighed and asked which sea, and I couldn't tell her. So I went and asked a lady selling crabs, and then we got talking and I ended up minding her stall, and I sold eleven crabs and I don't even know what they cost.

And then it got dark and I didn't have my coat, because I'd left my coat with the dog, don't ask. So the crab lady took me home and gave me soup and I met her mother and her mother's parrot, and we all played cards until two and I lost so badly that I owe the parrot four pounds. And I just thought, this is the best day I've had all year and I didn't plan one minute of it.

So that's why I wasn't at my own birthday dinner, and I'm so, so sorry, and I promise I'll come next year. I've bought a watch and everything. I just haven't worked out how to wind it, and I think I might have left it on the bus, but I'm going back on Tuesday to pay my debts so I'll ask then.

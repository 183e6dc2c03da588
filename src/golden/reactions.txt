How many times have you been married?
  Only twice: (charmed) Only twice. Well, it shows that you're willing to try.
  Forty or fifty times: (alarmed) Forty or fifty times. You must own so many toasters.
  Three times, officially: (alarmed) I didn't know that answer could have a second half.
Where did you last get married?
  At my nan's: (charmed) I've always thought small weddings were the nicest.
  At the coronation: (impressed) At the coronation! My cousin only had a marquee.
  At my trial: (puzzled) At your trial. I suppose it saves on flowers.
After a wedding at the coronation, how long did the marriage last?
  For about ten minutes: (puzzled) Did you at least get as far as the cake?
  For eleven years: (charmed) That's real staying power. I've never finished a shampoo.
  Until the police came: (alarmed) That isn't how the vow usually goes.
Who did your ex run off with?
  My mother: (puzzled) Your mother. Oh no. Oh, Christmas must be awful.
  The Belgian ambassador: (charmed) You poor thing. Nobody could compete with the Belgian ambassador.
  A man called Knuckles: (charmed) Then you're well rid of them both. Have my ginger.
How many times have you been to prison?
  Only twice: (puzzled) Oh. My sister said you'd just laugh at that one.
  Forty or fifty times: (alarmed) Forty or fifty times. Do they keep your room for you?
  Three times, officially: (alarmed) The list only has a very small box for that.
What did you steal, to end up in prison?
  The family tortoise: (charmed) The family tortoise? Oh, that's so sad. You only had to ask.
  A champion racehorse: (impressed) However did you get a champion racehorse out of the door?
  An extremely angry goose: (alarmed) That sounds like the start of a second crime.
Who did you share a cell with?
  My mother: (charmed) It's nice when a family does things together.
  The Belgian ambassador: (impressed) You do meet people, don't you? I only meet people from Accounts.
  A man called Knuckles: (puzzled) A man called Knuckles. Yes. I suppose it was only a matter of time.
When did you and your mother get out of prison?
  Last Christmas: (charmed) Last Christmas. I hope somebody met you with a flask.
  During the eclipse: (impressed) During the eclipse! What style. I thought you just got the bus fare.
  About an hour ago: (alarmed) About an hour ago. Is that why you wanted the seat facing the door?
How many times have you done karaoke?
  Only twice: (charmed) Me too, nearly. I held someone's coat.
  Forty or fifty times: (impressed) Forty or fifty times! And you seemed so quiet.
  Three times, officially: (puzzled) I hadn't realised that it was regulated.
Who did you sing your last duet with?
  My mother: (charmed) Oh, that's lovely. I bet you let your mother have the good verse.
  The Belgian ambassador: (impressed) The Belgian ambassador! I'd have been sick in the tambourine.
  A man called Knuckles: (puzzled) A man called Knuckles. I do hope it was Islands in the Stream.
How long did you and your mother hold the last note?
  For about ten minutes: (impressed) You must have enormous lungs. Sorry. That was forward.
  For eleven years: (alarmed) For eleven years. Did nobody think to unplug something?
  Until the police came: (puzzled) Until the police came. Some audiences just aren't ready.
Why did you give up singing?
  For love: (charmed) That's the saddest thing I've ever heard near a prawn.
  For the glory: (impressed) For the glory. And I don't suppose anybody thanked you.
  For the insurance money: (alarmed) I'd like to go back to not knowing that.
Who do you live with?
  My mother: (charmed) That's sweet. And rents are terrible.
  The Belgian ambassador: (impressed) The Belgian ambassador! Gosh. Do you label your milk?
  A man called Knuckles: (alarmed) A man called Knuckles. We could always go to mine. Or to neither.
Where does your mother sleep?
  At my nan's: (charmed) At your nan's. Well, as long as there's a blanket.
  At the coronation: (puzzled) At the coronation. How big is your flat, exactly?
  At my trial: (alarmed) At your trial. By choice?
What did you and your mother last fall out over?
  The family tortoise: (charmed) I'd love to have someone to argue with about the family tortoise.
  A champion racehorse: (puzzled) A champion racehorse. With us it was always the thermostat.
  An extremely angry goose: (alarmed) An extremely angry goose. I think I'd have let that one go.
How long did you sulk about the family tortoise?
  For about ten minutes: (charmed) You can't stay cross, can you? I like that.
  For eleven years: (alarmed) For eleven years. Remind me never to borrow your pen.
  Until the police came: (puzzled) Until the police came. Well, something has to break the ice.
What was the last thing you sold?
  The family tortoise: (puzzled) The family tortoise. Are things as bad as that?
  A champion racehorse: (impressed) A champion racehorse! Then you're getting the bill.
  An extremely angry goose: (alarmed) An extremely angry goose. Is that... retail?
Who on earth bought the family tortoise from you?
  My mother: (charmed) That's how I sold all my raffle tickets.
  The Belgian ambassador: (impressed) The Belgian ambassador! You must have a very good lanyard.
  A man called Knuckles: (alarmed) Yes. That's who I was afraid it would be.
Where did you meet your mother for the handover?
  At my nan's: (charmed) The personal touch. You don't get that online.
  At the coronation: (impressed) At the coronation! My last work trip was to Kettering.
  At my trial: (alarmed) At your trial. I don't suppose there was a receipt.
Why did you part with the family tortoise?
  For love: (charmed) For love. Oh, I want to go and buy the family tortoise back for you.
  For the glory: (puzzled) For the glory. Most people just need the cupboard space.
  For the insurance money: (impressed) That's the most honest thing anyone in sales has ever told me.
When did you last cry?
  Last Christmas: (charmed) Last Christmas. Oh, me too. Quietly, in a cardigan.
  During the eclipse: (puzzled) During the eclipse. Really? I'd have been too busy taking photos.
  About an hour ago: (charmed) About an hour ago? And you still came out. Have a napkin.
Why were you crying last Christmas?
  For love: (charmed) For love. Oh, now you'll set me off.
  For the glory: (puzzled) For the glory. That's a lot to put on one face.
  For the insurance money: (alarmed) You can do it on purpose?
Who came to dry your tears?
  My mother: (charmed) Good. That's what family is for.
  The Belgian ambassador: (impressed) The Belgian ambassador! Is that a service anyone can use?
  A man called Knuckles: (puzzled) A man called Knuckles. Well, there's a soft side to everybody.
What did your mother give you, to cheer you up?
  The family tortoise: (charmed) The family tortoise would work on me. Just so you know.
  A champion racehorse: (impressed) A champion racehorse! I should cry more.
  An extremely angry goose: (alarmed) An extremely angry goose. And that cheered you up.
Where did you spend your last holiday?
  At my nan's: (charmed) At your nan's. No airports. That's my dream, actually.
  At the coronation: (impressed) At the coronation! I went to Tenby. It was shut.
  At my trial: (alarmed) At your trial. Was it a package?
How long did you stay at the coronation?
  For about ten minutes: (puzzled) For about ten minutes. Hardly worth unpacking.
  For eleven years: (impressed) For eleven years! Your manager must be very understanding.
  Until the police came: (alarmed) Most places just have a checkout time.
What did you bring back as a souvenir?
  The family tortoise: (charmed) The family tortoise. I'd have picked exactly the same.
  A champion racehorse: (impressed) A champion racehorse! As hand luggage?
  An extremely angry goose: (alarmed) An extremely angry goose. I usually get fudge.
How many times have you been stopped at customs?
  Only twice: (charmed) You do have an innocent face. I've been looking at it.
  Forty or fifty times: (puzzled) Forty or fifty times. They must be almost like friends by now.
  Three times, officially: (alarmed) Three times, officially. I think we'd go through separately.
What was the last thing you put in the oven?
  The family tortoise: (puzzled) The family tortoise. On a low heat, I hope.
  A champion racehorse: (impressed) A champion racehorse! Mine barely takes a pizza.
  An extremely angry goose: (alarmed) An extremely angry goose. That isn't cooking, that's disposal.
How long did you bake the family tortoise?
  For about ten minutes: (charmed) For about ten minutes. I can never wait either.
  For eleven years: (puzzled) For eleven years. The family tortoise must have been falling off the bone.
  Until the police came: (alarmed) Until the police came. Most people use a timer.
Who did you serve the family tortoise to?
  My mother: (charmed) Family will always ask for seconds. I'd have asked for seconds.
  The Belgian ambassador: (impressed) The Belgian ambassador! And I'm scared to do toast for the plumber.
  A man called Knuckles: (impressed) A man called Knuckles. Good. That'll have sent a message.
Why would you do that to your mother?
  For love: (charmed) That's the only ingredient that matters. That and butter.
  For the glory: (puzzled) For the glory. That's never in the recipe, is it?
  For the insurance money: (alarmed) For the insurance money. I'll do the cooking, if it comes to it.
What are you most afraid of?
  The family tortoise: (charmed) If the family tortoise comes round on the belt, I'll deal with it.
  A champion racehorse: (puzzled) Well, a champion racehorse must be fairly easy to avoid.
  An extremely angry goose: (impressed) An extremely angry goose. That's extremely sensible. Mine's moths.
When did you first become afraid of the family tortoise?
  Last Christmas: (charmed) Last Christmas. It's always just as you've relaxed, isn't it?
  During the eclipse: (puzzled) You'd think you'd have had other things on your mind.
  About an hour ago: (alarmed) About an hour ago. I feel there's a part of this story that you're leaving out.
Where do you go to hide from the family tortoise?
  At my nan's: (charmed) At your nan's. Is there room for two? Sorry. Ignore that.
  At the coronation: (impressed) At the coronation! I use the stationery cupboard.
  At my trial: (puzzled) At your trial. And that's the less frightening option.
How many times has the fire brigade had to coax you out?
  Only twice: (charmed) That's what they're there for. With me it was a cat flap.
  Forty or fifty times: (puzzled) Forty or fifty times. You must be in the calendar by now.
  Three times, officially: (alarmed) Three times, officially. And the other times, who came?
Why have you kept your coat on?
  For love: (charmed) For love. Oh. Keep it on, then. It's a nice coat.
  For the glory: (puzzled) For the glory. I thought it might be the air conditioning.
  For the insurance money: (alarmed) For the insurance money. I'll stop asking about the coat. No, I won't.
What have you got under that coat?
  The family tortoise: (charmed) The family tortoise! You came prepared. I brought a spare sock.
  A champion racehorse: (impressed) A champion racehorse! That coat's very well cut. You'd never know.
  An extremely angry goose: (alarmed) Please do the buttons back up.
Where did you get the family tortoise?
  At my nan's: (puzzled) At your nan's. It's amazing what turns up.
  At the coronation: (impressed) At the coronation! I didn't even know there was a gift shop.
  At my trial: (alarmed) At your trial. And does anybody know that you've got the family tortoise?
Who are you going to give the family tortoise to?
  My mother: (charmed) That's thoughtful. I did wonder for a moment if the family tortoise was for me.
  The Belgian ambassador: (impressed) Well, what else do you get the Belgian ambassador?
  A man called Knuckles: (puzzled) A man called Knuckles. Yes. I think that's for the best.
How long were you waiting for me outside?
  For about ten minutes: (charmed) For about ten minutes. And you didn't leave. People usually leave.
  For eleven years: (alarmed) For eleven years. We only matched on Sunday.
  Until the police came: (puzzled) Until the police came. I did wonder what was going on out there.
How many times did you nearly go home, before I came?
  Only twice: (charmed) That's all right. I got off the bus and back on again.
  Forty or fifty times: (charmed) Forty or fifty times. And you came back every time.
  Three times, officially: (puzzled) Three times, officially. That's a very complicated way to be nervous.
Why did you go through with meeting me?
  For love: (charmed) For love. Oh. I'm going to look at this radish for a bit.
  For the glory: (puzzled) For the glory. That's a lot of pressure for a Tuesday.
  For the insurance money: (alarmed) For the insurance money. I'd hoped it was my photo.
When did you know that you wanted to meet me?
  Last Christmas: (charmed) Last Christmas. And I was probably only doing the ironing.
  During the eclipse: (impressed) During the eclipse. With all that to look at, you thought of me.
  About an hour ago: (alarmed) About an hour ago. I'd rather not be connected with that, if anybody asks.
Where were you, the day you got that little scar?
  At my nan's: (charmed) At your nan's. That's where most accidents happen. I've got a leaflet.
  At the coronation: (impressed) At the coronation! Mine's from a tin of peaches.
  At my trial: (impressed) At your trial. I'm a bit ashamed of how much I like that.
Who gave you the scar?
  My mother: (alarmed) Your mother. And you're still in touch?
  The Belgian ambassador: (impressed) The Belgian ambassador! You should have had it signed.
  A man called Knuckles: (charmed) A man called Knuckles? You poor thing. You never stood a chance.
What did you fight off your mother with?
  The family tortoise: (impressed) With the family tortoise? That's the bravest thing I've ever heard.
  A champion racehorse: (puzzled) You just had a champion racehorse to hand.
  An extremely angry goose: (alarmed) An extremely angry goose. I think I've changed sides.
When did you make peace with your mother?
  Last Christmas: (charmed) Last Christmas. Life's too short, isn't it?
  During the eclipse: (impressed) During the eclipse! That takes a big person. I'd have sent a card.
  About an hour ago: (puzzled) About an hour ago. Is that making peace, or getting your stories straight?
When did you last dance?
  Last Christmas: (charmed) Last Christmas. I do it in the kitchen, with the blind down.
  During the eclipse: (impressed) During the eclipse! I think I saw you on the news.
  About an hour ago: (alarmed) About an hour ago. Please tell me that there was music.
Why were you dancing last Christmas?
  For love: (charmed) For love. That's a good reason. I mostly do it for warmth.
  For the glory: (impressed) For the glory! And did it work? No, it must have.
  For the insurance money: (alarmed) For the insurance money. I can picture the sort of dance.
How long did you keep dancing?
  For about ten minutes: (charmed) That's about my limit too. We could sit down together.
  For eleven years: (impressed) For eleven years! Your poor knees. Your magnificent knees.
  Until the police came: (puzzled) Until the police came. So it did get a response.
How many times have you been asked to leave a dance floor?
  Only twice: (charmed) I'd have left with you. I'd have got the coats.
  Forty or fifty times: (puzzled) Forty or fifty times. At some point it becomes a tour.
  Three times, officially: (alarmed) Three times, officially. Perhaps we'd just go for a walk.
Why did you leave your last job?
  For love: (charmed) For love. I'd never dare. I've been at the library since work experience.
  For the glory: (impressed) For the glory! I hope you put that in the email.
  For the insurance money: (alarmed) For the insurance money. Do they give you a reference for that?
When did you hand in your notice?
  Last Christmas: (puzzled) Last Christmas. And your boss just happened to be around?
  During the eclipse: (impressed) During the eclipse! You do know how to make an exit.
  About an hour ago: (alarmed) About an hour ago. That does look a bit like running away.
What did you get as a leaving present?
  The family tortoise: (charmed) The family tortoise. They really knew you, didn't they?
  A champion racehorse: (impressed) A champion racehorse! They were either very sad or very glad.
  An extremely angry goose: (puzzled) An extremely angry goose. We usually do a voucher.
Who has your old job now?
  My mother: (puzzled) Your mother. That must make Sunday lunch tense.
  The Belgian ambassador: (impressed) The Belgian ambassador. So that's what it took to replace you.
  A man called Knuckles: (charmed) A man called Knuckles? I bet they miss you.

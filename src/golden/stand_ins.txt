What did you steal, to end up in prison?
  My uncle Keith: (charmed) Your uncle Keith? Oh, that's so sad. You only had to ask.
    They were put away for stealing their uncle Keith.
  A famous astronaut: (impressed) However did you get a famous astronaut out of the door?
    They were put away for stealing a famous astronaut.
  My getaway driver: (alarmed) That sounds like the start of a second crime.
    They were put away for stealing their getaway driver.
When did you and your mother get out of prison?
  In the garden shed: (charmed) In the garden shed. I hope somebody met you with a flask.
    They and their mother got out in the garden shed.
  At Buckingham Palace: (impressed) At Buckingham Palace! What style. I thought you just got the bus fare.
    They and their mother got out at Buckingham Palace.
  In a tunnel under the bank: (alarmed) In a tunnel under the bank. Is that why you wanted the seat facing the door?
    They and their mother got out in a tunnel under the bank.
What did you and your mother last fall out over?
  My uncle Keith: (charmed) I'd love to have someone to argue with about your uncle Keith.
    There was a row with their mother over their uncle Keith.
  A famous astronaut: (puzzled) A famous astronaut. With us it was always the thermostat.
    There was a row with their mother over a famous astronaut.
  My getaway driver: (alarmed) Your getaway driver. I think I'd have let that one go.
    There was a row with their mother over their getaway driver.
What was the last thing you sold?
  My uncle Keith: (puzzled) Your uncle Keith. Are things as bad as that?
    The last thing they sold was their uncle Keith.
  A famous astronaut: (impressed) A famous astronaut! Then you're getting the bill.
    The last thing they sold was a famous astronaut.
  My getaway driver: (alarmed) Your getaway driver. Is that... retail?
    The last thing they sold was their getaway driver.
When did you last cry?
  In the garden shed: (charmed) In the garden shed. Oh, me too. Quietly, in a cardigan.
    They last cried in the garden shed.
  At Buckingham Palace: (puzzled) At Buckingham Palace. Really? I'd have been too busy taking photos.
    They last cried at Buckingham Palace.
  In a tunnel under the bank: (charmed) In a tunnel under the bank? And you still came out. Have a napkin.
    They last cried in a tunnel under the bank.
What did your mother give you, to cheer you up?
  My uncle Keith: (charmed) Your uncle Keith would work on me. Just so you know.
    To cheer them up, their mother gave them their uncle Keith.
  A famous astronaut: (impressed) A famous astronaut! I should cry more.
    To cheer them up, their mother gave them a famous astronaut.
  My getaway driver: (alarmed) Your getaway driver. And that cheered you up.
    To cheer them up, their mother gave them their getaway driver.
What did you bring back as a souvenir?
  My uncle Keith: (charmed) Your uncle Keith. I'd have picked exactly the same.
    Their souvenir was their uncle Keith.
  A famous astronaut: (impressed) A famous astronaut! As hand luggage?
    Their souvenir was a famous astronaut.
  My getaway driver: (alarmed) Your getaway driver. I usually get fudge.
    Their souvenir was their getaway driver.
What was the last thing you put in the oven?
  My uncle Keith: (puzzled) Your uncle Keith. On a low heat, I hope.
    The last thing they put in the oven was their uncle Keith.
  A famous astronaut: (impressed) A famous astronaut! Mine barely takes a pizza.
    The last thing they put in the oven was a famous astronaut.
  My getaway driver: (alarmed) Your getaway driver. That isn't cooking, that's disposal.
    The last thing they put in the oven was their getaway driver.
What are you most afraid of?
  My uncle Keith: (charmed) If your uncle Keith comes round on the belt, I'll deal with it.
    Their greatest fear is their uncle Keith.
  A famous astronaut: (puzzled) Well, a famous astronaut must be fairly easy to avoid.
    Their greatest fear is a famous astronaut.
  My getaway driver: (impressed) Your getaway driver. That's extremely sensible. Mine's moths.
    Their greatest fear is their getaway driver.
When did you first become afraid of the family tortoise?
  In the garden shed: (charmed) In the garden shed. It's always just as you've relaxed, isn't it?
    The fear began in the garden shed.
  At Buckingham Palace: (puzzled) You'd think you'd have had other things on your mind.
    The fear began at Buckingham Palace.
  In a tunnel under the bank: (alarmed) In a tunnel under the bank. I feel there's a part of this story that you're leaving out.
    The fear began in a tunnel under the bank.
What have you got under that coat?
  My uncle Keith: (charmed) Your uncle Keith! You came prepared. I brought a spare sock.
    Under the coat they had their uncle Keith.
  A famous astronaut: (impressed) A famous astronaut! That coat's very well cut. You'd never know.
    Under the coat they had a famous astronaut.
  My getaway driver: (alarmed) Please do the buttons back up.
    Under the coat they had their getaway driver.
When did you know that you wanted to meet me?
  In the garden shed: (charmed) In the garden shed. And I was probably only doing the ironing.
    They knew in the garden shed that they wanted to meet me.
  At Buckingham Palace: (impressed) At Buckingham Palace. With all that to look at, you thought of me.
    They knew at Buckingham Palace that they wanted to meet me.
  In a tunnel under the bank: (alarmed) In a tunnel under the bank. I'd rather not be connected with that, if anybody asks.
    They knew in a tunnel under the bank that they wanted to meet me.
What did you fight off your mother with?
  My uncle Keith: (impressed) With your uncle Keith? That's the bravest thing I've ever heard.
    They fought back, armed with their uncle Keith.
  A famous astronaut: (puzzled) You just had a famous astronaut to hand.
    They fought back, armed with a famous astronaut.
  My getaway driver: (alarmed) Your getaway driver. I think I've changed sides.
    They fought back, armed with their getaway driver.
When did you make peace with your mother?
  In the garden shed: (charmed) In the garden shed. Life's too short, isn't it?
    Peace was made with their mother in the garden shed.
  At Buckingham Palace: (impressed) At Buckingham Palace! That takes a big person. I'd have sent a card.
    Peace was made with their mother at Buckingham Palace.
  In a tunnel under the bank: (puzzled) In a tunnel under the bank. Is that making peace, or getting your stories straight?
    Peace was made with their mother in a tunnel under the bank.
When did you last dance?
  In the garden shed: (charmed) In the garden shed. I do it in the kitchen, with the blind down.
    They last danced in the garden shed.
  At Buckingham Palace: (impressed) At Buckingham Palace! I think I saw you on the news.
    They last danced at Buckingham Palace.
  In a tunnel under the bank: (alarmed) In a tunnel under the bank. Please tell me that there was music.
    They last danced in a tunnel under the bank.
When did you hand in your notice?
  In the garden shed: (puzzled) In the garden shed. And your boss just happened to be around?
    They handed in their notice in the garden shed.
  At Buckingham Palace: (impressed) At Buckingham Palace! You do know how to make an exit.
    They handed in their notice at Buckingham Palace.
  In a tunnel under the bank: (alarmed) In a tunnel under the bank. That does look a bit like running away.
    They handed in their notice in a tunnel under the bank.
What did you get as a leaving present?
  My uncle Keith: (charmed) Your uncle Keith. They really knew you, didn't they?
    As a leaving present they got their uncle Keith.
  A famous astronaut: (impressed) A famous astronaut! They were either very sad or very glad.
    As a leaving present they got a famous astronaut.
  My getaway driver: (puzzled) Your getaway driver. We usually do a voucher.
    As a leaving present they got their getaway driver.

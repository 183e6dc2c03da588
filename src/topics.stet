// Everything that she might ask, and what she makes of each sort of answer.
import ./remarks { Kind }

pub const questions_per_topic = 4

pub type Mood = charmed | impressed | puzzled | alarmed
pub type Reaction = (Mood, Str)

// In each text, $1 stands for your answer to the topic's first question, $2 for the second, and so
// on. `fact` is worded for her sister, and uses "they" for nobody but you.
pub data Prompt {
  wants: Kind,
  ask: Str,
  fact: Str,
  homely: Reaction,
  grand: Reaction,
  shady: Reaction,
}

// Each prompt follows up the answer to the one before it.
pub type Script = [Prompt; questions_per_topic]

pub table Topic | script: Script {
  marriage      | marriage_script
  prison        | prison_script
  karaoke       | karaoke_script
  home          | home_script
  selling       | selling_script
  crying        | crying_script
  holidays      | holidays_script
  cooking       | cooking_script
  fears         | fears_script
  coat          | coat_script
  waiting       | waiting_script
  scar          | scar_script
  dancing       | dancing_script
  work          | work_script
}

const marriage_script: Script = [
  Prompt {
    wants: :times,
    ask: "How many times have you been married?",
    fact: "They have been married $1.",
    homely: (:charmed, "$1. Well, it shows that you're willing to try."),
    grand: (:alarmed, "$1. You must own so many toasters."),
    shady: (:alarmed, "I didn't know that answer could have a second half."),
  },
  Prompt {
    wants: :place,
    ask: "Where did you last get married?",
    fact: "The latest wedding was $2.",
    homely: (:charmed, "I've always thought small weddings were the nicest."),
    grand: (:impressed, "$2! My cousin only had a marquee."),
    shady: (:puzzled, "$2. I suppose it saves on flowers."),
  },
  Prompt {
    wants: :duration,
    ask: "After a wedding $2, how long did the marriage last?",
    fact: "That marriage lasted $3.",
    homely: (:puzzled, "Did you at least get as far as the cake?"),
    grand: (:charmed, "That's real staying power. I've never finished a shampoo."),
    shady: (:alarmed, "That isn't how the vow usually goes."),
  },
  Prompt {
    wants: :person,
    ask: "Who did your ex run off with?",
    fact: "Their ex ran off with $4.",
    homely: (:puzzled, "$4. Oh no. Oh, Christmas must be awful."),
    grand: (:charmed, "You poor thing. Nobody could compete with $4."),
    shady: (:charmed, "Then you're well rid of them both. Have my ginger."),
  },
]

const prison_script: Script = [
  Prompt {
    wants: :times,
    ask: "How many times have you been to prison?",
    fact: "They have been to prison $1.",
    homely: (:puzzled, "Oh. My sister said you'd just laugh at that one."),
    grand: (:alarmed, "$1. Do they keep your room for you?"),
    shady: (:alarmed, "The list only has a very small box for that."),
  },
  Prompt {
    wants: :thing,
    ask: "What did you steal, to end up in prison?",
    fact: "They were put away for stealing $2.",
    homely: (:charmed, "$2? Oh, that's so sad. You only had to ask."),
    grand: (:impressed, "However did you get $2 out of the door?"),
    shady: (:alarmed, "That sounds like the start of a second crime."),
  },
  Prompt {
    wants: :person,
    ask: "Who did you share a cell with?",
    fact: "Their cellmate was $3.",
    homely: (:charmed, "It's nice when a family does things together."),
    grand: (:impressed, "You do meet people, don't you? I only meet people from Accounts."),
    shady: (:puzzled, "$3. Yes. I suppose it was only a matter of time."),
  },
  Prompt {
    wants: :time,
    ask: "When did you and $3 get out of prison?",
    fact: "They and $3 got out $4.",
    homely: (:charmed, "$4. I hope somebody met you with a flask."),
    grand: (:impressed, "$4! What style. I thought you just got the bus fare."),
    shady: (:alarmed, "$4. Is that why you wanted the seat facing the door?"),
  },
]

const karaoke_script: Script = [
  Prompt {
    wants: :times,
    ask: "How many times have you done karaoke?",
    fact: "They have done karaoke $1.",
    homely: (:charmed, "Me too, nearly. I held someone's coat."),
    grand: (:impressed, "$1! And you seemed so quiet."),
    shady: (:puzzled, "I hadn't realised that it was regulated."),
  },
  Prompt {
    wants: :person,
    ask: "Who did you sing your last duet with?",
    fact: "They sang a duet with $2.",
    homely: (:charmed, "Oh, that's lovely. I bet you let $2 have the good verse."),
    grand: (:impressed, "$2! I'd have been sick in the tambourine."),
    shady: (:puzzled, "$2. I do hope it was Islands in the Stream."),
  },
  Prompt {
    wants: :duration,
    ask: "How long did you and $2 hold the last note?",
    fact: "The last note was held $3.",
    homely: (:impressed, "You must have enormous lungs. Sorry. That was forward."),
    grand: (:alarmed, "$3. Did nobody think to unplug something?"),
    shady: (:puzzled, "$3. Some audiences just aren't ready."),
  },
  Prompt {
    wants: :reason,
    ask: "Why did you give up singing?",
    fact: "They gave up singing $4.",
    homely: (:charmed, "That's the saddest thing I've ever heard near a prawn."),
    grand: (:impressed, "$4. And I don't suppose anybody thanked you."),
    shady: (:alarmed, "I'd like to go back to not knowing that."),
  },
]

const home_script: Script = [
  Prompt {
    wants: :person,
    ask: "Who do you live with?",
    fact: "They live with $1.",
    homely: (:charmed, "That's sweet. And rents are terrible."),
    grand: (:impressed, "$1! Gosh. Do you label your milk?"),
    shady: (:alarmed, "$1. We could always go to mine. Or to neither."),
  },
  Prompt {
    wants: :place,
    ask: "Where does $1 sleep?",
    fact: "$1 sleeps $2.",
    homely: (:charmed, "$2. Well, as long as there's a blanket."),
    grand: (:puzzled, "$2. How big is your flat, exactly?"),
    shady: (:alarmed, "$2. By choice?"),
  },
  Prompt {
    wants: :thing,
    ask: "What did you and $1 last fall out over?",
    fact: "There was a row with $1 over $3.",
    homely: (:charmed, "I'd love to have someone to argue with about $3."),
    grand: (:puzzled, "$3. With us it was always the thermostat."),
    shady: (:alarmed, "$3. I think I'd have let that one go."),
  },
  Prompt {
    wants: :duration,
    ask: "How long did you sulk about $3?",
    fact: "Afterwards they sulked $4.",
    homely: (:charmed, "You can't stay cross, can you? I like that."),
    grand: (:alarmed, "$4. Remind me never to borrow your pen."),
    shady: (:puzzled, "$4. Well, something has to break the ice."),
  },
]

const selling_script: Script = [
  Prompt {
    wants: :thing,
    ask: "What was the last thing you sold?",
    fact: "The last thing they sold was $1.",
    homely: (:puzzled, "$1. Are things as bad as that?"),
    grand: (:impressed, "$1! Then you're getting the bill."),
    shady: (:alarmed, "$1. Is that... retail?"),
  },
  Prompt {
    wants: :person,
    ask: "Who on earth bought $1 from you?",
    fact: "The buyer was $2.",
    homely: (:charmed, "That's how I sold all my raffle tickets."),
    grand: (:impressed, "$2! You must have a very good lanyard."),
    shady: (:alarmed, "Yes. That's who I was afraid it would be."),
  },
  Prompt {
    wants: :place,
    ask: "Where did you meet $2 for the handover?",
    fact: "The handover took place $3.",
    homely: (:charmed, "The personal touch. You don't get that online."),
    grand: (:impressed, "$3! My last work trip was to Kettering."),
    shady: (:alarmed, "$3. I don't suppose there was a receipt."),
  },
  Prompt {
    wants: :reason,
    ask: "Why did you part with $1?",
    fact: "They parted with $1 $4.",
    homely: (:charmed, "$4. Oh, I want to go and buy $1 back for you."),
    grand: (:puzzled, "$4. Most people just need the cupboard space."),
    shady: (:impressed, "That's the most honest thing anyone in sales has ever told me."),
  },
]

const crying_script: Script = [
  Prompt {
    wants: :time,
    ask: "When did you last cry?",
    fact: "They last cried $1.",
    homely: (:charmed, "$1. Oh, me too. Quietly, in a cardigan."),
    grand: (:puzzled, "$1. Really? I'd have been too busy taking photos."),
    shady: (:charmed, "$1? And you still came out. Have a napkin."),
  },
  Prompt {
    wants: :reason,
    ask: "Why were you crying $1?",
    fact: "Apparently they were crying $2.",
    homely: (:charmed, "$2. Oh, now you'll set me off."),
    grand: (:puzzled, "$2. That's a lot to put on one face."),
    shady: (:alarmed, "You can do it on purpose?"),
  },
  Prompt {
    wants: :person,
    ask: "Who came to dry your tears?",
    fact: "Their tears were dried by $3.",
    homely: (:charmed, "Good. That's what family is for."),
    grand: (:impressed, "$3! Is that a service anyone can use?"),
    shady: (:puzzled, "$3. Well, there's a soft side to everybody."),
  },
  Prompt {
    wants: :thing,
    ask: "What did $3 give you, to cheer you up?",
    fact: "To cheer them up, $3 gave them $4.",
    homely: (:charmed, "$4 would work on me. Just so you know."),
    grand: (:impressed, "$4! I should cry more."),
    shady: (:alarmed, "$4. And that cheered you up."),
  },
]

const holidays_script: Script = [
  Prompt {
    wants: :place,
    ask: "Where did you spend your last holiday?",
    fact: "They spent their last holiday $1.",
    homely: (:charmed, "$1. No airports. That's my dream, actually."),
    grand: (:impressed, "$1! I went to Tenby. It was shut."),
    shady: (:alarmed, "$1. Was it a package?"),
  },
  Prompt {
    wants: :duration,
    ask: "How long did you stay $1?",
    fact: "They stayed there $2.",
    homely: (:puzzled, "$2. Hardly worth unpacking."),
    grand: (:impressed, "$2! Your manager must be very understanding."),
    shady: (:alarmed, "Most places just have a checkout time."),
  },
  Prompt {
    wants: :thing,
    ask: "What did you bring back as a souvenir?",
    fact: "Their souvenir was $3.",
    homely: (:charmed, "$3. I'd have picked exactly the same."),
    grand: (:impressed, "$3! As hand luggage?"),
    shady: (:alarmed, "$3. I usually get fudge."),
  },
  Prompt {
    wants: :times,
    ask: "How many times have you been stopped at customs?",
    fact: "Customs have stopped them $4.",
    homely: (:charmed, "You do have an innocent face. I've been looking at it."),
    grand: (:puzzled, "$4. They must be almost like friends by now."),
    shady: (:alarmed, "$4. I think we'd go through separately."),
  },
]

const cooking_script: Script = [
  Prompt {
    wants: :thing,
    ask: "What was the last thing you put in the oven?",
    fact: "The last thing they put in the oven was $1.",
    homely: (:puzzled, "$1. On a low heat, I hope."),
    grand: (:impressed, "$1! Mine barely takes a pizza."),
    shady: (:alarmed, "$1. That isn't cooking, that's disposal."),
  },
  Prompt {
    wants: :duration,
    ask: "How long did you bake $1?",
    fact: "They baked $1 $2.",
    homely: (:charmed, "$2. I can never wait either."),
    grand: (:puzzled, "$2. $1 must have been falling off the bone."),
    shady: (:alarmed, "$2. Most people use a timer."),
  },
  Prompt {
    wants: :person,
    ask: "Who did you serve $1 to?",
    fact: "Then they served $1 to $3.",
    homely: (:charmed, "Family will always ask for seconds. I'd have asked for seconds."),
    grand: (:impressed, "$3! And I'm scared to do toast for the plumber."),
    shady: (:impressed, "$3. Good. That'll have sent a message."),
  },
  Prompt {
    wants: :reason,
    ask: "Why would you do that to $3?",
    fact: "They did this $4.",
    homely: (:charmed, "That's the only ingredient that matters. That and butter."),
    grand: (:puzzled, "$4. That's never in the recipe, is it?"),
    shady: (:alarmed, "$4. I'll do the cooking, if it comes to it."),
  },
]

const fears_script: Script = [
  Prompt {
    wants: :thing,
    ask: "What are you most afraid of?",
    fact: "Their greatest fear is $1.",
    homely: (:charmed, "If $1 comes round on the belt, I'll deal with it."),
    grand: (:puzzled, "Well, $1 must be fairly easy to avoid."),
    shady: (:impressed, "$1. That's extremely sensible. Mine's moths."),
  },
  Prompt {
    wants: :time,
    ask: "When did you first become afraid of $1?",
    fact: "The fear began $2.",
    homely: (:charmed, "$2. It's always just as you've relaxed, isn't it?"),
    grand: (:puzzled, "You'd think you'd have had other things on your mind."),
    shady: (:alarmed, "$2. I feel there's a part of this story that you're leaving out."),
  },
  Prompt {
    wants: :place,
    ask: "Where do you go to hide from $1?",
    fact: "They hide from $1 $3.",
    homely: (:charmed, "$3. Is there room for two? Sorry. Ignore that."),
    grand: (:impressed, "$3! I use the stationery cupboard."),
    shady: (:puzzled, "$3. And that's the less frightening option."),
  },
  Prompt {
    wants: :times,
    ask: "How many times has the fire brigade had to coax you out?",
    fact: "The fire brigade has had to coax them out $4.",
    homely: (:charmed, "That's what they're there for. With me it was a cat flap."),
    grand: (:puzzled, "$4. You must be in the calendar by now."),
    shady: (:alarmed, "$4. And the other times, who came?"),
  },
]

const coat_script: Script = [
  Prompt {
    wants: :reason,
    ask: "Why have you kept your coat on?",
    fact: "They kept their coat on $1.",
    homely: (:charmed, "$1. Oh. Keep it on, then. It's a nice coat."),
    grand: (:puzzled, "$1. I thought it might be the air conditioning."),
    shady: (:alarmed, "$1. I'll stop asking about the coat. No, I won't."),
  },
  Prompt {
    wants: :thing,
    ask: "What have you got under that coat?",
    fact: "Under the coat they had $2.",
    homely: (:charmed, "$2! You came prepared. I brought a spare sock."),
    grand: (:impressed, "$2! That coat's very well cut. You'd never know."),
    shady: (:alarmed, "Please do the buttons back up."),
  },
  Prompt {
    wants: :place,
    ask: "Where did you get $2?",
    fact: "They came by $2 $3.",
    homely: (:puzzled, "$3. It's amazing what turns up."),
    grand: (:impressed, "$3! I didn't even know there was a gift shop."),
    shady: (:alarmed, "$3. And does anybody know that you've got $2?"),
  },
  Prompt {
    wants: :person,
    ask: "Who are you going to give $2 to?",
    fact: "$2 is a present for $4.",
    homely: (:charmed, "That's thoughtful. I did wonder for a moment if $2 was for me."),
    grand: (:impressed, "Well, what else do you get $4?"),
    shady: (:puzzled, "$4. Yes. I think that's for the best."),
  },
]

const waiting_script: Script = [
  Prompt {
    wants: :duration,
    ask: "How long were you waiting for me outside?",
    fact: "They waited for me outside $1.",
    homely: (:charmed, "$1. And you didn't leave. People usually leave."),
    grand: (:alarmed, "$1. We only matched on Sunday."),
    shady: (:puzzled, "$1. I did wonder what was going on out there."),
  },
  Prompt {
    wants: :times,
    ask: "How many times did you nearly go home, before I came?",
    fact: "They nearly went home $2.",
    homely: (:charmed, "That's all right. I got off the bus and back on again."),
    grand: (:charmed, "$2. And you came back every time."),
    shady: (:puzzled, "$2. That's a very complicated way to be nervous."),
  },
  Prompt {
    wants: :reason,
    ask: "Why did you go through with meeting me?",
    fact: "They went through with meeting me $3.",
    homely: (:charmed, "$3. Oh. I'm going to look at this radish for a bit."),
    grand: (:puzzled, "$3. That's a lot of pressure for a Tuesday."),
    shady: (:alarmed, "$3. I'd hoped it was my photo."),
  },
  Prompt {
    wants: :time,
    ask: "When did you know that you wanted to meet me?",
    fact: "They knew $4 that they wanted to meet me.",
    homely: (:charmed, "$4. And I was probably only doing the ironing."),
    grand: (:impressed, "$4. With all that to look at, you thought of me."),
    shady: (:alarmed, "$4. I'd rather not be connected with that, if anybody asks."),
  },
]

const scar_script: Script = [
  Prompt {
    wants: :place,
    ask: "Where were you, the day you got that little scar?",
    fact: "They got their scar $1.",
    homely: (:charmed, "$1. That's where most accidents happen. I've got a leaflet."),
    grand: (:impressed, "$1! Mine's from a tin of peaches."),
    shady: (:impressed, "$1. I'm a bit ashamed of how much I like that."),
  },
  Prompt {
    wants: :person,
    ask: "Who gave you the scar?",
    fact: "It was the work of $2.",
    homely: (:alarmed, "$2. And you're still in touch?"),
    grand: (:impressed, "$2! You should have had it signed."),
    shady: (:charmed, "$2? You poor thing. You never stood a chance."),
  },
  Prompt {
    wants: :thing,
    ask: "What did you fight off $2 with?",
    fact: "They fought back, armed with $3.",
    homely: (:impressed, "With $3? That's the bravest thing I've ever heard."),
    grand: (:puzzled, "You just had $3 to hand."),
    shady: (:alarmed, "$3. I think I've changed sides."),
  },
  Prompt {
    wants: :time,
    ask: "When did you make peace with $2?",
    fact: "Peace was made with $2 $4.",
    homely: (:charmed, "$4. Life's too short, isn't it?"),
    grand: (:impressed, "$4! That takes a big person. I'd have sent a card."),
    shady: (:puzzled, "$4. Is that making peace, or getting your stories straight?"),
  },
]

const dancing_script: Script = [
  Prompt {
    wants: :time,
    ask: "When did you last dance?",
    fact: "They last danced $1.",
    homely: (:charmed, "$1. I do it in the kitchen, with the blind down."),
    grand: (:impressed, "$1! I think I saw you on the news."),
    shady: (:alarmed, "$1. Please tell me that there was music."),
  },
  Prompt {
    wants: :reason,
    ask: "Why were you dancing $1?",
    fact: "It turns out that they were dancing $2.",
    homely: (:charmed, "$2. That's a good reason. I mostly do it for warmth."),
    grand: (:impressed, "$2! And did it work? No, it must have."),
    shady: (:alarmed, "$2. I can picture the sort of dance."),
  },
  Prompt {
    wants: :duration,
    ask: "How long did you keep dancing?",
    fact: "The dance went on $3.",
    homely: (:charmed, "That's about my limit too. We could sit down together."),
    grand: (:impressed, "$3! Your poor knees. Your magnificent knees."),
    shady: (:puzzled, "$3. So it did get a response."),
  },
  Prompt {
    wants: :times,
    ask: "How many times have you been asked to leave a dance floor?",
    fact: "They have been asked to leave a dance floor $4.",
    homely: (:charmed, "I'd have left with you. I'd have got the coats."),
    grand: (:puzzled, "$4. At some point it becomes a tour."),
    shady: (:alarmed, "$4. Perhaps we'd just go for a walk."),
  },
]

const work_script: Script = [
  Prompt {
    wants: :reason,
    ask: "Why did you leave your last job?",
    fact: "They left their last job $1.",
    homely: (:charmed, "$1. I'd never dare. I've been at the library since work experience."),
    grand: (:impressed, "$1! I hope you put that in the email."),
    shady: (:alarmed, "$1. Do they give you a reference for that?"),
  },
  Prompt {
    wants: :time,
    ask: "When did you hand in your notice?",
    fact: "They handed in their notice $2.",
    homely: (:puzzled, "$2. And your boss just happened to be around?"),
    grand: (:impressed, "$2! You do know how to make an exit."),
    shady: (:alarmed, "$2. That does look a bit like running away."),
  },
  Prompt {
    wants: :thing,
    ask: "What did you get as a leaving present?",
    fact: "As a leaving present they got $3.",
    homely: (:charmed, "$3. They really knew you, didn't they?"),
    grand: (:impressed, "$3! They were either very sad or very glad."),
    shady: (:puzzled, "$3. We usually do a voucher."),
  },
  Prompt {
    wants: :person,
    ask: "Who has your old job now?",
    fact: "The job has since gone to $4.",
    homely: (:puzzled, "$4. That must make Sunday lunch tense."),
    grand: (:impressed, "$4. So that's what it took to replace you."),
    shady: (:charmed, "$4? I bet they miss you."),
  },
]

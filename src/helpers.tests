// What the tests of several modules share.
import ./questions { Fact, Question }
import ./remarks { Remark }
import ./topics { Topic }

pub fn first_fact(topic: Topic, answer: Remark) -> Fact {
  Fact { question: Question { topic }, answer }
}

// Returns this many facts of each mood.
pub fn heard(
  charmed: Size = 0,
  impressed: Size = 0,
  puzzled: Size = 0,
  alarmed: Size = 0,
) -> List<Fact> {
  List.filled(charmed, first_fact(:karaoke, :only_twice))
    + List.filled(impressed, first_fact(:karaoke, :forty_times))
    + List.filled(puzzled, first_fact(:prison, :only_twice))
    + List.filled(alarmed, first_fact(:prison, :forty_times))
}

// Returns the text on one line, so that a sentence can be found wherever it was wrapped.
pub fn unwrapped(text: Str) -> Text { text.words().list().join(" ") }

// The rounds, in the order that they're played.
import ./vocabulary { Word }

pub data Goal { required: List<Word>, to_beat: Size }

// The highest distance to beat that leaves every round winnable. It follows from the grammar and
// the words, and rounds.tests checks that it's exact.
pub const max_beat = 27

// What a player can raise the distance to beat to.
pub type Beat = Int
  where 0 <= it <= max_beat, "has to be from 0 to 27, since no sentence can beat more"

// `solution` is one sentence that wins the round, unless it was raised.
pub data Round { title: Text, goal: Goal, tip: Text, solution: List<Word> }

pub const all: List<Round> = [
  Round {
    title: "The harbor",
    goal: Goal { required: [:old, :boats], to_beat: 1 },
    tip: "The hound gives each word its likeliest role, and doubles back only when the next word won't fit. You score for each word he retraces. Start with “the old man”, and surprise him.",
    solution: [:the, :old, :man, :the, :boats, :stop],
  },
  Round {
    title: "The estate",
    goal: Goal { required: [:complex, :houses], to_beat: 2 },
    tip: "Every turn adds to the distance, and even the full stop can send him back.",
    solution: [:the, :complex, :houses, :the, :young, :stop],
  },
  Round {
    title: "The farm",
    goal: Goal { required: [:horse, :fell], to_beat: 3 },
    tip: "He takes “raced” for what the horse did, and not for what was done to it. Let him run a while before he finds out.",
    solution: [:the, :horse, :raced, :past, :the, :barn, :fell, :stop],
  },
  Round {
    title: "The school",
    goal: Goal { required: [:that, :train], to_beat: 3 },
    tip: "“that” opens a remark, and he can't tell where it will end. Small turns add up.",
    solution: [:the, :young, :that, :like, :the, :old, :train, :the, :poor, :stop],
  },
  Round {
    title: "The pond",
    goal: Goal { required: [:ducks, :painted, :man], to_beat: 4 },
    tip: "The longer he's wrong, the further he has to come back. Give him a longer Place to cross.",
    solution: [:the, :ducks, :painted, :like, :the, :old, :man, :the, :boats, :stop],
  },
  Round {
    title: "The coast",
    goal: Goal { required: [:sailed, :giant, :poor], to_beat: 5 },
    tip: "One long turn and one short one will do it.",
    solution: [:the, :fish, :sailed, :past, :the, :giant, :houses, :the, :poor, :stop],
  },
  Round {
    title: "The lighthouse",
    goal: Goal { required: [:complex, :light, :near], to_beat: 6 },
    tip: "Trip him at the start, in the middle and at the end.",
    solution: [:the, :complex, :painted, :near, :the, :light, :houses, :the, :poor, :stop],
  },
  Round {
    title: "The river",
    goal: Goal { required: [:fish, :that, :young], to_beat: 7 },
    tip: "One fish, or many? He assumes one, until a verb disagrees.",
    solution: [:the, :fish, :that, :sailed, :near, :the, :old, :train, :the, :young, :stop],
  },
  Round {
    title: "The manhunt",
    goal: Goal { required: [:police, :dog, :ducks], to_beat: 10 },
    tip: "A word scores each time he retraces it. Send him over the same ground twice.",
    solution: [:the, :fish, :painted, :like, :the, :giant, :ducks, :dog, :the, :police, :stop],
  },
  Round {
    title: "Open country",
    goal: Goal { required: [:barn, :hounds], to_beat: 14 },
    tip: "Use everything that you know, and run him ragged.",
    solution: [:the, :fish, :raced, :past, :the, :old, :barn, :hounds, :dog, :the, :young, :stop],
  },
]

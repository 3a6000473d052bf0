import ./model

expect is_sentence([:the, :folk, :verb, :the, :nouns, :stop])
expect is_sentence([:the, :noun, :done, :prep, :the, :noun, :did, :stop])
expect can_begin([]) and not is_sentence([])
expect can_begin([:the, :adj, :noun]) and not can_begin([:the, :adj, :noun, :the])

test "a verb has to agree with its subject" {
  expect can_begin([:the, :noun, :verbs]) and not can_begin([:the, :noun, :verb])
  expect can_begin([:nouns, :that, :verb]) and not can_begin([:nouns, :that, :verbs])
}

test "nothing follows the full stop" {
  expect can_begin([:nouns, :verb, :stop])
  expect not can_begin([:nouns, :verb, :stop, each(Role.all)])
}

// Sentences that leave the same text to read go on alike, so one of each is enough to visit every
// corner of the grammar.
test "the parser agrees with the displayed grammar, for every role at every point in it" {
  var waiting: List<List<Role>> = [[]], seen = Set<List<Text>>()
  while waiting.pop() is some(start) {
    for role in Role.all {
      roles = start + [role]
      rests = model.remainders(roles.map(each_role => copy each_role.label))
      expect can_begin(roles) == not rests.is_empty()
      expect is_sentence(roles) == rests.has("")

      // The game takes a full stop to end a sentence, whichever reading the hound is on.
      expect is_sentence(roles) == (can_begin(roles) and role is :stop)
      if not rests.is_empty() and seen.add(rests) { waiting.push(roles) }
    }
  }

  expect seen.size > 50
}

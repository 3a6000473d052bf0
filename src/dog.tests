import ./helpers { hound_after }

// Returns the positions where he turns around, and the one where he stops.
fn turning_points(reader: Hound) -> List<Int> {
  var dog = Dog.at_end(Hound.new()), points = List<Int>(), was_going_back = false
  while dog.is_running(reader) {
    from = dog.position
    dog.step(reader)
    if (dog.position < from) != was_going_back { points.push(from) }
    was_going_back = dog.position < from
  }

  points + [dog.position]
}

test "he runs back to the fork, and then on to the end" {
  expect turning_points(hound_after("the old man the boats")) == [17, 5, 29]
}

test "he runs the whole of a long turn, and each turn of several" {
  expect turning_points(hound_after("the horse raced past the barn fell")) == [36, 12, 42]
  expect turning_points(hound_after("the complex houses the young .")) == [22, 5, 34, 27, 37]
}

test "he never turns on a sentence that he read rightly" {
  expect turning_points(hound_after("the horse fell .")) == [21]
}

test "he jumps back over an erased word" {
  var reader = hound_after("the old man the"), dog = Dog.at_end(reader)
  reader.forget_word()
  dog.notice_erasing(reader)
  expect dog.position == 17 and not dog.is_running(reader)
}

// Jobs for the tests of advice. Each starts indoors, 30 in long and in 24 gauge galvanized, with
// open ends and no drip edges or lips, so a test names all that's different.
import ./answers { Answers, CapAnswers, GuardAnswers, LinerAnswers }
import ./pieces { Corner }
import ./questions { Drips }

pub fn wall(wall_width: Str, cover: Str, drips: Drips = :neither) -> Answers {
  cap = CapAnswers { wall_width, wall_length: "30", cover, drips }
  Answers { purpose: :cap, cap, place: :indoors }
}

pub fn recess(opening: Str, depth: Str) -> Answers {
  liner = LinerAnswers { opening, depth, recess_length: "30" }
  Answers { purpose: :liner, liner, place: :indoors }
}

pub fn corner(kind: Corner, left_cover: Str, right_cover: Str) -> Answers {
  guard = GuardAnswers { corner: kind, corner_height: "30", left_cover, right_cover }
  Answers { purpose: :guard, guard, place: :indoors }
}

pub fn with_lips(answers: Answers, size: Str) -> Answers {
  answers.after(:rim(:lips)).after(:measure(:lip, size))
}

pub fn of_length(answers: Answers, length: Str) -> Answers {
  answers
    .after(:measure(:wall_length, length))
    .after(:measure(:recess_length, length))
    .after(:measure(:corner_height, length))
}

// Outdoors, a run that has joints is strapped unless the customer says otherwise.
pub fn strapped(answers: Answers, length: Str = "24 ft") -> Answers {
  of_length(answers, length).after(:place(:outdoors))
}

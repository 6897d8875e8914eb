// How the summer ends.
import ../rules/voices { Voice }

pub table arrival(family: Voice, is_close: Bool) -> Str {
  :blood | false => "They are strung out across the morning, a mile apart, and not one of them says hello. You have never felt so much at home. You turn southeast, for the rain forest, and by noon you cannot remember the tune that the warblers fed you to."
  :blood | true  => "Small wings turn west along the coast, and you lean after them, but your own wings have already answered. You go southeast with the long grey strangers. Next May you will find a nest in the reeds, and stand over it for longer than you need to."
  :reed  | false => "They are all around you, chattering, each the weight of a letter. You slow your long wings to their pace and turn southwest, for the mangroves. No cuckoo has ever gone this way. The smallest ones tuck in behind you, out of the wind."
  :reed  | true  => "A long grey shape goes by toward the southeast, and every feather you have knows the way. Then somebody tiny and out of breath calls you by a silly name. You turn around. You will feel the other road all winter, like a stone in your crop."
}

pub table sister(family: Voice, has_pip: Bool) -> Str {
  :blood | true  => "Somewhere to the west, Pip is telling everyone that she is related to a hawk."
  :blood | false => "You never think about the other egg. Hardly ever."
  :reed  | true  => "Pip rides the last ten miles on your back, and says afterward that she flew."
  :reed  | false => "There is a gap in the flock, about the size of one warbler. You fly beside it all the way."
}

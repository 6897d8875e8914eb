// The last chapter.
import ../rules/scene { Deed, Echo, Plea, Quarrel, Scene }

pub const scenes: List<Scene> = [last_beakful, stars, north_wind, sea]

const last_beakful = Scene {
  episode: :last_beakful,
  chapter: :departure,
  day: 52,
  title: "The last beakful",
  telling: "Your mother has to stand on your shoulders now to reach your mouth. She is worn as thin as a leaf, and has her own journey to fatten for. But here she comes again, with one green grub.",
  echoes: [Echo { of: :crow, after: :wait, text: "Her tail has never quite grown back." }],
  dare: Deed {
    action: "fly off and catch your own supper",
    outcome: "When you look back she is still holding it. After a while she eats it herself, slowly, like someone trying a foreign dish.",
  },
  wait: Deed {
    action: "open your beak one more time",
    outcome: "Her whole head goes in, as it always has. It is a very small grub. Neither of you knows that it is the last, and both of you take your time.",
  },
  quarrels: [
    Quarrel {
      dare: Plea {
        reason: :no_one_coming,
        motive: "It had had all that she could give, and was bored.",
      },
      wait: Plea { reason: :stay_close, motive: "It was not ready to stop being needed." },
    },
    Quarrel {
      dare: Plea {
        reason: :counting_on_you,
        motive: "She would never have stopped. It had to be you.",
      },
      wait: Plea { reason: :comes_to_you, motive: "It has never left a crumb on anybody’s table." },
    },
  ],
}

const stars = Scene {
  episode: :stars,
  chapter: :departure,
  day: 63,
  title: "The turning stars",
  telling: "You cannot sleep. Overhead the whole sky is turning around one still star, and something in your chest is turning with it. All through the reeds, small birds are fidgeting in the same direction.",
  echoes: [Echo { of: :other_egg, after: :wait, text: "Pip is flying in her sleep." }],
  dare: Deed {
    action: "climb into the dark and try the stars",
    outcome: "From up there the marsh is a dropped feather. You put the still star behind you, and the world clicks into place. Coming down again is the hardest flying that you have done.",
  },
  wait: Deed {
    action: "tuck in your head and roost until morning",
    outcome: "You listen to the marsh breathe, and learn it by heart: the sluice, the frogs, the one loose reed. You could find this place again from anywhere.",
  },
  quarrels: [
    Quarrel {
      dare: Plea {
        reason: :no_permission,
        motive: "It wanted to show you the map that it came with.",
      },
      wait: Plea {
        reason: :reed_that_bends,
        motive: "It wanted you to learn the way home before the way out.",
      },
    },
    Quarrel {
      dare: Plea {
        reason: :fall_among_us,
        motive: "Warblers travel by night, and it hoped that you could keep up.",
      },
      wait: Plea {
        reason: :win_by_watching,
        motive: "It was setting your compass to this marsh, so that you can rob it next May.",
      },
    },
  ],
}

const north_wind = Scene {
  episode: :north_wind,
  chapter: :departure,
  day: 76,
  title: "The north wind",
  telling: "The reeds have gone to gold and smoke. This evening the wind swings round behind you, cold and clean, like a door left open. The elder is still heavy with berries, and the berries with flies.",
  echoes: [
    Echo { of: :grey_bird, after: :dare, text: "The grey bird said nothing about when to go." },
  ],
  dare: Deed {
    action: "leave tonight, on the wind",
    outcome: "There is no ceremony. One moment you are holding a reed, and then it is swaying by itself. Fields go under you all night, and the dark is full of small wings.",
  },
  wait: Deed {
    action: "stay and fatten for three more days",
    outcome: "You eat until you creak. On the third evening you pass the old nest, grey and empty and full of seeds, and you keep on going.",
  },
  quarrels: [
    Quarrel {
      dare: Plea {
        reason: :made_for_more,
        motive: "It wanted you gone before anyone could say goodbye.",
      },
      wait: Plea {
        reason: :enough_for_all,
        motive: "Your parents were not ready, and it hoped that you would wait.",
      },
    },
    Quarrel {
      dare: Plea {
        reason: :fed_for_this,
        motive: "Your parents left at dusk, and it hoped that you would catch them.",
      },
      wait: Plea {
        reason: :keep_strength,
        motive: "It wanted the warblers well ahead, where you could not follow.",
      },
    },
  ],
}

const sea = Scene {
  episode: :sea,
  chapter: :departure,
  day: 88,
  title: "The edge of the land",
  telling: "The ground stops. Beyond the white cliff there is only water, and the last of the light. The bushes are full of travelers, large and small, all pretending to look at something else.",
  echoes: [Echo { of: :other_egg, after: :wait, text: "One of them sneezes just like Pip." }],
  dare: Deed {
    action: "launch out over the sea, into the night",
    outcome: "The cliff drops away. For hours there is nothing but your own wingbeat, and then, as the sky pales, you hear that there are others.",
  },
  wait: Deed {
    action: "wait on the cliff for first light",
    outcome: "You watch the stars go round once more. When the sea turns pink you step off the edge of the country, and hear that there are others.",
  },
  quarrels: [
    Quarrel {
      dare: Plea {
        reason: :no_one_coming,
        motive: "It had been waiting eighty-eight days to have you to itself.",
      },
      wait: Plea {
        reason: :stay_close,
        motive: "It thought that it had heard your mother in the gorse.",
      },
    },
    Quarrel {
      dare: Plea {
        reason: :feathers_up,
        motive: "It thought that it had heard your mother, out over the water.",
      },
      wait: Plea {
        reason: :comes_to_you,
        motive: "It was letting every warbler on the coast go first.",
      },
    },
  ],
}

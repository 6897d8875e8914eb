// The first chapter. Its first three days introduce the voices, so their sides are always the same.
import ../rules/scene { Deed, Echo, Plea, Quarrel, Scene }

pub const scenes: List<Scene> = [other_egg, red_mouth, crow, rain, broken_nest]

const other_egg = Scene {
  episode: :other_egg,
  chapter: :hunger,
  day: 1,
  title: "The other egg",
  telling: "You hatch blind and bare in a cup of grass, slung between three reeds. Something smooth lies against you: another egg, with a small heart ticking in it. There is a hollow between your shoulders of exactly its size.",
  dare: Deed {
    action: "heave the egg over the rim",
    outcome: "It takes all afternoon. There is a small sound from the water, and then the nest is wide and quiet. The warbler comes home, looks for a while at the place where it was, and feeds you.",
  },
  wait: Deed {
    action: "curl around the egg and keep it warm",
    outcome: "In the night it cracks, and out comes a damp scrap a third of your size. She is your sister, as far as anyone knows. The warblers call her Pip.",
  },
  quarrels: [
    Quarrel {
      dare: Plea {
        reason: :older_hunger,
        motive: "It had counted the mouths, and found one too many.",
      },
      wait: Plea {
        reason: :enough_for_all,
        motive: "It wanted one real warbler to come out of this summer.",
      },
    },
  ],
}

const red_mouth = Scene {
  episode: :red_mouth,
  chapter: :hunger,
  day: 4,
  title: "A mouth like a poppy",
  telling: "The warblers come with a gnat, a spider, half a mayfly. It is like being rained on one drop at a time. Today you discover that you can make the noise of four chicks at once.",
  echoes: [Echo { of: :other_egg, after: :wait, text: "Pip can barely make the noise of one." }],
  dare: Deed {
    action: "scream like a whole brood",
    outcome: "It works beautifully. They make four hundred journeys before dark, and your father falls asleep with a midge still in his beak.",
  },
  wait: Deed {
    action: "close your beak and wait to be fed",
    outcome: "The day is very long. Toward evening your mother, with a minute to spare for once, settles on the rim and tidies the three feathers that you own.",
  },
  quarrels: [
    Quarrel {
      dare: Plea {
        reason: :made_for_more,
        motive: "It needed you eight times their weight by July.",
      },
      wait: Plea { reason: :reed_that_bends, motive: "It could hear how tired their wings were." },
    },
  ],
}

const crow = Scene {
  episode: :crow,
  chapter: :hunger,
  day: 8,
  title: "The crow",
  telling: "Your eyes open, and the first thing in them is a crow. He is working along the reed bed, looking into things. Your mother, who weighs as much as a letter, is throwing herself at his head.",
  echoes: [Echo { of: :red_mouth, after: :dare, text: "He has been listening to you for days." }],
  dare: Deed {
    action: "rear up and hiss at the crow",
    outcome: "You are all spines and scarlet throat, and he has never seen anything so horrible. He remembers an appointment. Your mother tells the whole marsh.",
  },
  wait: Deed {
    action: "lie flat and let her lead him away",
    outcome: "The noise goes off across the water, and is gone a long time. She comes back without her tail, and with a caterpillar for you.",
  },
  quarrels: [
    Quarrel {
      dare: Plea { reason: :feathers_up, motive: "It could not bear to watch her fight alone." },
      wait: Plea {
        reason: :keep_strength,
        motive: "It reckoned that you could manage with one warbler.",
      },
    },
  ],
}

const rain = Scene {
  episode: :rain,
  chapter: :hunger,
  day: 12,
  title: "Three days of rain",
  telling: "Nothing flies in this, so nothing is caught. The warblers come home empty, and go out again. On the next stem, a little farther than you can safely reach, a snail is climbing out of the flood.",
  echoes: [
    Echo { of: :other_egg, after: :wait, text: "Pip has crept under your wing, where it is dry." },
  ],
  dare: Deed {
    action: "lean out over the water and seize the snail",
    outcome: "For a moment you hang by two toes. It is cold, gritty and the first thing that you ever got for yourself. The next midge to be found, your mother eats.",
  },
  wait: Deed {
    action: "spread your wings over the nest and sleep",
    outcome: "You dream of somewhere hot and green that you have never been. When you wake, the sun is out, and yours is the only dry nest in the marsh.",
  },
  quarrels: [
    Quarrel {
      dare: Plea {
        reason: :no_one_coming,
        motive: "The warblers were failing, and it wanted you able to do without them.",
      },
      wait: Plea {
        reason: :reed_that_bends,
        motive: "Your broad back was the only roof that the family had.",
      },
    },
    Quarrel {
      dare: Plea {
        reason: :counting_on_you,
        motive: "If you fed yourself just once, your mother could eat.",
      },
      wait: Plea {
        reason: :comes_to_you,
        motive: "It knew that they would starve before they let you.",
      },
    },
  ],
}

const broken_nest = Scene {
  episode: :broken_nest,
  chapter: :hunger,
  day: 17,
  title: "The nest gives way",
  telling: "It was built for four warblers, and you are the size of six. You wear it as an acorn wears its cup. This morning something goes twang underneath, and your father hurries off for spider silk.",
  echoes: [
    Echo { of: :other_egg, after: :wait, text: "Pip has been sleeping on top of you for a week." },
  ],
  dare: Deed {
    action: "climb out onto the reeds",
    outcome: "It takes four stems to hold you. Behind you the nest springs nearly back into shape, and you see for the first time how small a thing it was.",
  },
  wait: Deed {
    action: "sit very still until it is mended",
    outcome: "He stitches all around you, humming. It holds for three more nights, and they are the best sleep that you will ever have.",
  },
  quarrels: [
    Quarrel {
      dare: Plea {
        reason: :made_for_more,
        motive: "It had finished with the nest, as it had with the shell.",
      },
      wait: Plea {
        reason: :stay_close,
        motive: "It wanted three more nights of you being a baby.",
      },
    },
    Quarrel {
      dare: Plea {
        reason: :fall_among_us,
        motive: "It hoped to save the nest for a second brood.",
      },
      wait: Plea {
        reason: :keep_strength,
        motive: "Every day that you sat there was a day of free meals.",
      },
    },
  ],
}

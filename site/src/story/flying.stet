// The second chapter.
import ../rules/scene { Deed, Echo, Plea, Quarrel, Scene }

pub const scenes: List<Scene> = [willow, caterpillar, mob, grey_bird]

const willow = Scene {
  episode: :willow,
  chapter: :flying,
  day: 22,
  title: "The willow",
  telling: "Your father shows you how it is done: flit, grab a stem, flit, grab a stem. But your wings have come in long and pointed, like someone else’s. Across the open water stands a willow, forty wingbeats away.",
  echoes: [Echo { of: :other_egg, after: :wait, text: "Pip is in it already, being unbearable." }],
  dare: Deed {
    action: "let go and fly for the willow",
    outcome: "It is mostly falling, until suddenly it is not. You arrive in the willow upside down. Your father, who has never gone so far in a straight line, needs two rests to catch up.",
  },
  wait: Deed {
    action: "hold tight and beat your wings where you are",
    outcome: "You row the air all day, with your father counting. At dusk you are still gripping the reed, but it has stopped holding you up. You are holding it up, and have been for some time.",
  },
  quarrels: [
    Quarrel {
      dare: Plea {
        reason: :no_permission,
        motive: "It had four thousand miles in mind, and wanted to begin.",
      },
      wait: Plea {
        reason: :stay_close,
        motive: "It knew that once you could reach the willow, you could reach anywhere.",
      },
    },
    Quarrel {
      dare: Plea {
        reason: :fall_among_us,
        motive: "It wanted your father to see you do it, just once.",
      },
      wait: Plea {
        reason: :win_by_watching,
        motive: "A chick that cannot fly goes on being waited on.",
      },
    },
  ],
}

const caterpillar = Scene {
  episode: :caterpillar,
  chapter: :flying,
  day: 29,
  title: "The forbidden caterpillar",
  telling: "It is black and ginger, and bristling all over. No warbler would touch it; your mother has a special noise for it. There are hundreds more on the ragwort below, and your mouth has begun to water.",
  echoes: [Echo { of: :rain, after: :dare, text: "You remember the snail." }],
  dare: Deed {
    action: "drop down and eat the caterpillar",
    outcome: "Somehow you know to shake it first. It is the most delicious thing that has ever happened. Your mother watches you all evening for signs of death, and then sleeps until sunrise.",
  },
  wait: Deed {
    action: "stay on the branch and wait for greenfly",
    outcome: "It takes two hundred greenfly to make you stop thinking about it. Your mother brings every one, and looks at you as though you had won something.",
  },
  quarrels: [
    Quarrel {
      dare: Plea { reason: :older_hunger, motive: "It wanted you to taste how different you are." },
      wait: Plea {
        reason: :enough_for_all,
        motive: "It was afraid that you would eat it and be perfectly well.",
      },
    },
    Quarrel {
      dare: Plea {
        reason: :counting_on_you,
        motive: "It had seen your mother’s ribs, and would have tried anything.",
      },
      wait: Plea {
        reason: :comes_to_you,
        motive: "The caterpillars would keep. The servants would not.",
      },
    },
  ],
}

const mob = Scene {
  episode: :mob,
  chapter: :flying,
  day: 37,
  title: "The hawk in the water",
  telling: "Tits and buntings burst from the reeds, screaming hawk, hawk, hawk. You look everywhere for it. Then you look down, and there it is in the water: barred breast, long tail, your own astonished eye.",
  echoes: [
    Echo { of: :crow, after: :dare, text: "Some of them cheered when you saw off the crow." },
  ],
  dare: Deed {
    action: "fly straight through the middle of them",
    outcome: "They part like chaff, and chase you clear across the marsh. It is the fastest that you have ever gone. You are ashamed of how much you like it.",
  },
  wait: Deed {
    action: "fold your wings and sit small until they tire",
    outcome: "It takes an hour. At the worst of it your mother lands on your back, in front of everyone, and puts a moth in your mouth. The mob goes home embarrassed.",
  },
  quarrels: [
    Quarrel {
      dare: Plea {
        reason: :no_permission,
        motive: "It wanted you to learn that being feared is useful.",
      },
      wait: Plea {
        reason: :reed_that_bends,
        motive: "It wanted the neighbors to see that you were somebody’s child.",
      },
    },
    Quarrel {
      dare: Plea {
        reason: :feathers_up,
        motive: "They had turned on your parents too, and it wanted them led away.",
      },
      wait: Plea {
        reason: :keep_strength,
        motive: "It wanted you to study what fools small birds. You will need to know.",
      },
    },
  ],
}

const grey_bird = Scene {
  episode: :grey_bird,
  chapter: :flying,
  day: 44,
  title: "The grey bird",
  telling: "She is on the dead alder, the last of her kind left in the country, and she is shaped exactly like the hawk in the water. She knows this marsh. She once spent ten seconds in it, and left something behind.",
  echoes: [
    Echo { of: :other_egg, after: :wait, text: "“Why has that lady got your face?” says Pip." },
  ],
  dare: Deed {
    action: "fly up and land beside her",
    outcome: "She looks you over like weather. “Which ones did I leave you with?” she asks, and you point. “They did well,” she says, and is gone before you think of anything.",
  },
  wait: Deed {
    action: "keep to the leaves and watch her go",
    outcome: "She leaves without a look round, low and level, the way that you fly when no one is teaching you. Your father lands beside you and talks loudly about midges.",
  },
  quarrels: [
    Quarrel {
      dare: Plea { reason: :made_for_more, motive: "It wanted you to see what you are for." },
      wait: Plea {
        reason: :stay_close,
        motive: "It was jealous, and did not think that it could win.",
      },
    },
    Quarrel {
      dare: Plea {
        reason: :fed_for_this,
        motive: "It wanted her to see what a fine job they had made of you.",
      },
      wait: Plea {
        reason: :win_by_watching,
        motive: "It knew that she would disappoint you, and preferred the legend.",
      },
    },
  ],
}

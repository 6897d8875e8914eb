// The picture that faces each page.
import ../rules/life { Life }
import ../rules/scene { Episode, Scene, Stance }
import ../rules/voices { Voice }
import ./birds { Tail }
import ./crossing { Crossing }
import ./departure
import ./flying
import ./hunger
import ./marsh { Marsh, NearReeds, Sea }
import ./nest { Unhatched }
import ./sky { Sky }
import ./stage { Light, Stage }

pub view CoverPicture() {
  <Stage
    light={:dawn}
    label="Two speckled eggs in a nest among reeds. Two voices rise from the larger one."
  >
    <Sky light={:dawn}/>
    <Marsh/>
    <Unhatched/>
    <NearReeds/>
  </Stage>
}

// The family is none until it has been revealed.
pub view CrossingPicture(family: Voice?, has_pip: Bool) {
  label = if family is some(kin) {
    "A cuckoo crosses the sea among {kin.family}."
  } else {
    "A cuckoo crosses the sea in a mist."
  }

  light = if family is none { Light.dawn } else { :evening }

  <Stage light={light} label={label}>
    <Sky light={light}/>
    <Sea/>
    <Crossing family={family} has_pip={has_pip}/>
  </Stage>
}

table light_for(episode: Episode, pick: Stance?) -> Light {
  :other_egg                   | _                   => :dawn
  :red_mouth                   | some(:wait)         => :evening
  :rain                        | none or some(:dare) => :storm
  :broken_nest or :willow      | some(:wait)         => :dusk
  :crow or :mob                | _                   => :noon
  :grey_bird                   | _                   => :evening
  :last_beakful or :north_wind | _                   => :autumn
  :stars                       | _                   => :night
  :sea                         | none                => :dusk
  :sea                         | some(:dare)         => :night
  :sea                         | some(:wait)         => :dawn
  _                            | _                   => :morning
}

pub view DayPicture(life: Life, today: Scene) {
  pick = life.pick_in(today.episode)
  light = light_for(today.episode, pick)
  is_at_sea = today.episode == :sea
  mothers_tail = if life.pick_in(:crow) == :wait { Tail.short } else { :whole }

  <Stage light={light} label="Illustration: {today.title}">
    <Sky light={light}/>
    if is_at_sea { <Sea/> } else { <Marsh/> }
    <Figures
      episode={today.episode}
      pick={pick}
      has_pip={life.has_pip()}
      mothers_tail={mothers_tail}
    />
    if not is_at_sea { <NearReeds/> }
  </Stage>
}

view Figures(episode: Episode, pick: Stance?, has_pip: Bool, mothers_tail: Tail) {
  <g class="figures" key={(episode, pick)}>
    match episode {
      :other_egg => <hunger.OtherEgg pick={pick}/>
      :red_mouth => <hunger.RedMouth pick={pick} has_pip={has_pip}/>
      :crow => <hunger.CrowRaid pick={pick} has_pip={has_pip} mothers_tail={mothers_tail}/>
      :rain => <hunger.Flood pick={pick} has_pip={has_pip} mothers_tail={mothers_tail}/>
      :broken_nest => <hunger.BrokenNest pick={pick} has_pip={has_pip}/>
      :willow => <flying.FirstFlight pick={pick} has_pip={has_pip}/>
      :caterpillar => <flying.Forbidden pick={pick} mothers_tail={mothers_tail}/>
      :mob => <flying.Mob pick={pick} mothers_tail={mothers_tail}/>
      :grey_bird => <flying.GreyBird pick={pick} has_pip={has_pip}/>
      :last_beakful => <departure.LastBeakful pick={pick} mothers_tail={mothers_tail}/>
      :stars => <departure.Sleepless pick={pick} has_pip={has_pip}/>
      :north_wind => <departure.NorthWind pick={pick}/>
      :sea => <departure.LandsEnd pick={pick}/>
    }
  </g>
}

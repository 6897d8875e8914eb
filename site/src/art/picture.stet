// The picture that faces each page.
import ../rules/life { Life }
import ../rules/scene { Episode, Scene, Stance }
import ./flying
import ./hunger
import ./marsh { Clouds, Marsh, NearReeds, Sun }
import ./nest { Unhatched }
import ./stage { Light, Stage }

pub view CoverPicture() {
  <Stage
    light={:dawn}
    label="Two speckled eggs in a nest among reeds. Two voices rise from the larger one."
  >
    <Sun x={610} y={420}/>
    <Clouds/>
    <Marsh/>
    <Unhatched/>
    <NearReeds/>
  </Stage>
}

table light_for(episode: Episode, pick: Stance?) -> Light {
  :other_egg   | _           => :dawn
  :red_mouth   | some(:wait) => :evening
  :rain        | some(:wait) => :morning
  :rain        | _           => :storm
  :crow        | _           => :noon
  :broken_nest | some(:wait) => :dusk
  :willow      | some(:wait) => :dusk
  :mob         | _           => :noon
  :grey_bird   | _           => :evening
  _            | _           => :morning
}

pub view DayPicture(life: Life, today: Scene) {
  pick = life.pick_in(today.episode)
  light = light_for(today.episode, pick)

  <Stage light={light} label="Illustration: {today.title}">
    match light {
      :dawn | :evening | :dusk | :autumn => <Sun x={610} y={420}/>
      :morning | :noon => <Sun x={190} y={190}/>
      :storm | :night => {}
    }
    <Clouds/>
    <Marsh/>
    <Figures episode={today.episode} pick={pick} has_pip={life.has_pip()}/>
    <NearReeds/>
  </Stage>
}

view Figures(episode: Episode, pick: Stance?, has_pip: Bool) {
  <g class="figures" key={(episode, pick)}>
    match episode {
      :other_egg => <hunger.OtherEgg pick={pick}/>
      :red_mouth => <hunger.RedMouth pick={pick} has_pip={has_pip}/>
      :crow => <hunger.CrowRaid pick={pick} has_pip={has_pip}/>
      :rain => <hunger.Flood pick={pick} has_pip={has_pip}/>
      :broken_nest => <hunger.BrokenNest pick={pick} has_pip={has_pip}/>
      :willow => <flying.FirstFlight pick={pick}/>
      :caterpillar => <flying.Forbidden pick={pick}/>
      :mob => <flying.Mob pick={pick}/>
      :grey_bird => <flying.GreyBird pick={pick}/>
      else => {}
    }
  </g>
}

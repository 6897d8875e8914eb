// The summer at a glance. Each suggestion is an egg, in its author's row, with a band for each
// phrase.
import icons { Icon }
import ../rules/doubt { Finding, doubts_in }
import ../rules/life { Life }
import ../rules/answer { Answer, answer_on }
import ../rules/suggestion { Suggestion, Turn }
import ../rules/voices { Voice }
import ../story/story { scenes }
import ./name { Name }
import ./unmasking { emblem }

const column_width = 60
const band_height = 18

fn column_of(day: Int) -> Int { column_width / 2 + day * column_width }

fn row_of(voice: Voice) -> Int {
  if voice == :blood { 38 } else { 138 }
}

fn route(turns: [Turn]) -> Text {
  List
    .filled_by(turns.size, day => "{column_of(day)},{row_of(turns[day].accepted().author)}")
    .join(" ")
}

pub view Clutch(life: Life) {
  turns = life.turns

  <figure class="clutch">
    <Name voice={:blood}/>
    <svg
      viewBox="0 0 {turns.size * column_width} 176"
      role="group"
      aria-label="The voice that you followed each day"
    >
      <defs>
        <path
          id="shell"
          d="M0-27C13-27 21-8 21 5C21 19 11 27 0 27C-11 27-21 19-21 5C-21-8-13-27 0-27z"
        />
        <clipPath id="inside-shell"><use href="#shell"/></clipPath>
      </defs>
      <polyline class="route" points={route(turns)}/>
      for day, turn in turns key day {
        <Column day={day} turn={turn} answer={answer_on(life, day)}/>
      }
    </svg>
    <Name voice={:reed}/>
    <figcaption>
      "Each egg is a suggestion, and the line joins the ones that you followed. Its three bands are "
      "the pet name, the reason and the refrain. A speckled band was borrowed. Pick a day to read it."
      if doubts_in(turns) > 0 {
        <span class="legend">
          for finding in Finding.all {
            <span><Icon name={emblem(finding)}/>"A voice that you {finding.name}"</span>
          }
        </span>
      }
    </figcaption>
  </figure>
}

view Column(day: Int, turn: Turn, answer: Answer?) {
  today = scenes[day]
  followed = turn.accepted()
  disguise = if followed.is_disguised() { " in disguise" } else { "" }
  doubt = if answer is some(given) { ", and {given.finding.name} {given.voice.title}" } else { "" }

  // A link at the top of a view would be made as HTML, which an SVG doesn't draw.
  <g>
    <a
      href="#day-{today.day}"
      aria-label="Day {today.day}: you followed {followed.author.title}{disguise}{doubt}"
    >
      <rect class="column" x={day * column_width} width={column_width} height="176" rx="10"/>
      <Egg day={day} said={followed} was_followed={true}/>
      <Egg day={day} said={turn.offer.suggestion(turn.pick.opposite())} was_followed={false}/>
      <text x={column_of(day)} y="88">{today.day}</text>
      if answer is some(given) { <DoubtMark day={day} answer={given}/> }
    </a>
  </g>
}

view Egg(day: Int, said: Suggestion, was_followed: Bool) {
  <g
    class="suggestion voice-{said.author.name}"
    class.followed={was_followed}
    transform="translate({column_of(day)} {row_of(said.author)}) scale({if was_followed { 1.0 } else { 0.62 }})"
  >
    <g clip-path="url(#inside-shell)">
      for i, phrase in said.phrases() key i {
        <g class="band voice-{phrase.owner.name}" transform="translate(0 {(i - 1) * band_height})">
          <rect x="-22" y={band_height / -2} width="44" height={band_height}/>
          if said.borrows(phrase) {
            <path class="specks" d="M-14 2h0M-7-3h0M0 3h0M7-3h0M14 2h0"/>
          }
        </g>
      }
    </g>
    <use class="outline" href="#shell"/>
  </g>
}

// It's at the outer end of the doubted egg, clear of the route and the days' numbers.
view DoubtMark(day: Int, answer: Answer) {
  y = row_of(answer.voice) + (if answer.voice == :blood { -40 } else { 40 })

  <g transform="translate({column_of(day)} {y})">
    <g class="doubt-mark {answer.finding.name}">
      <circle r="13"/>
      <Icon name={emblem(answer.finding)} x="-9" y="-9" width="18" height="18"/>
    </g>
  </g>
}

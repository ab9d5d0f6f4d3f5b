// The end of a duel, when the survivors line up by height.
import ./art/pencil_art { PencilArt, outline }
import ./new_duel
import ./play
import ./rules/game { Setup }
import ./rules/pencil as pencil_rules { Pencil }
import ./rules/sharpening { new_length }
import ./rules/standings
import ./scrolling
import ./words

const spacing = 38.0

// The number of the duel whose result has been put aside, so that the next one's still shows.
var put_aside_in: Int? = none
live is_aside = @put_aside_in == play.duel_number

fn set_aside(is_aside: Bool) {
  @put_aside_in = if is_aside { play.duel_number } else { none }
  if is_aside { scrolling.after_result_put_aside() } else { scrolling.after_result_shown() }
}

// This goes in the notebook, where it covers none of the desk.
pub view ResultRecall() {
  if @is_aside {
    <button class="primary" autofocus on.click={set_aside(false)}>"Show the result"</button>
  }
}

pub view ClassPhoto(pencils: [Pencil]) {
  var is_ready = false
  live winner = standings.winner(pencils)
  live absent = pencils.filter(pencil => not pencil.is_on_desk()).map(pencil => pencil.name())
  live rematch = Setup { ..play.setup, first: play.setup.first.other() }

  // The last pencil is given time to reach the floor.
  task pause {
    await sleep(1200ms)
    @is_ready = true
    scrolling.after_result_shown()
  }

  fn start_rematch() {
    new_duel.start(@rematch)
    scrolling.after_rematch()
  }

  if @is_ready and not @is_aside {
    <section class="photo paper {@winner?.name else "draw"}" aria-label="The result">
      <h2 id="verdict">{words.verdict(pencils)}</h2>
      <p>{words.reason(pencils)}</p>
      <Lineup pencils={pencils}/>
      <p class="absent">
        if @absent.is_empty() { "All present." } else { "Absent: {@absent.join(", ")}." }
      </p>
      <div class="row">
        <button on.click={set_aside(true)}>"See the desk"</button>
        <button class="primary" aria-describedby="verdict" autofocus on.click={start_rematch()}>
          "Rematch, with {@rematch.first.title} first"
        </button>
      </div>
    </section>
  }
}

view Lineup(pencils: [Pencil]) {
  live survivors = standings.lineup(pencils)
  live roll = @survivors.map(pencil => "{pencil.name()}, {pencil.length} mm").join("; ")

  <svg
    viewBox="-140 -162 280 186"
    role="img"
    aria-label="Survivors: {if @roll.is_empty() { "none" } else { @roll }}"
  >
    <rect class="wall" x="-140" y="-162" width="280" height="186" rx="3"/>
    for height in 10..=new_length by 10 {
      <path class="rule" class.major={height % 50 == 0} d="M-118 {-height}H132"/>
      if height % 50 == 0 { <text x="-128" y={2 - height}>"{height}"</text> }
    }
    <path class="bench" d="M-140 0h280v21q0 3-3 3h-274q-3 0-3-3z"/>
    for rank, pencil in @survivors key rank {
      <g transform="translate({spacing * (F64(rank) - F64(@survivors.size - 1) / 2.0)})">
        <Survivor
          pencil={pencil}
          rank={rank}
          has_lost={standings.winner(pencils) == pencil.side.other()}
        />
      </g>
    }
  </svg>
}

view Survivor(pencil: Pencil, rank: Int, has_lost: Bool) {
  <path
    class="when-new"
    transform="translate(0 {-new_length / 2}) rotate(-90)"
    d={outline(new_length)}
  />
  <g class="survivor" class.cheering={not has_lost} style.animation-delay="{rank * 140}ms">
    <g class="standing" transform="translate(0 {F64(-pencil.length) / 2.0}) rotate(-90)">
      <PencilArt pencil={pencil}/>
    </g>
    <g transform="translate(0 {15 - pencil.length})">
      for x in [-3, 3] {
        <circle class="eye" cx={x} r="3.2"/>
        <circle cx={x} cy={if has_lost { 1.4 } else { -0.5 }} r="1.4"/>
      }
      <path class="mouth" d={if has_lost { "M-3 8q3-4 6 0z" } else { "M-3.5 5q3.5 7 7 0z" }}/>
    </g>
  </g>
  <text class="height" y="11">"{pencil.length} mm"</text>
  <text class="name" y="19">{pencil.name()}</text>
}

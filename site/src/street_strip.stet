// The whole street in section, with every pipe to the same scale.
import ../../share/survey { Survey }
import ./pipe_bar { Band, PipeBar, share_of }

// Each pipe links to its row, which says in words all that's drawn here.
pub view StreetStrip(found: Survey) {
  live longest = found.longest_gap()

  <nav class="drawing strip" aria-label="The pipes along the street">
    <div class="houses"></div>
    <div class="underground">
      <Names found={found}/>
      <div class="ground">
        for position, surveyed in found.pipes key position {
          covered = surveyed.coverage
          <a
            class="section"
            href="#pipe-{position + 1}"
            aria-label="Go to {covered.pipe.name()}"
            style.width="{share_of(found.length(), covered.pipe.length)}%"
          >
            if position == 0 { <div class="shaft first"></div> }
            <div class="shaft"></div>
            <PipeBar covered={covered}/>
            if @longest == covered { <Bracket found={found} position={position}/> }
          </a>
        }
      </div>
    </div>
  </nav>
}

// The first and last names always show. Each of the others goes over the pipe that leads to its
// manhole, if the styles find room for it there, clear of those two.
view Names(found: Survey) {
  pipes = found.pipes.map(it => copy it.coverage.pipe)
  (first, last) = (pipes.first()?.upper else return, pipes.last()?.lower else return)

  <div class="names" aria-hidden="true">
    <b>{first}</b>
    for position, pipe in pipes[..pipes.size - 1] key position {
      above = pipes[..position].sum(it => it.length)
      <div
        class="place"
        data-first={first}
        data-last={last}
        style.--above="{share_of(found.length(), above)}%"
        style.--below="{share_of(found.length(), found.length() - above - pipe.length)}%"
      >
        <span class="needed" data-name={pipe.lower}></span>
        <span class="spare"><b>{pipe.lower}</b></span>
      </div>
    }
    <b class="last">{last}</b>
  </div>
}

view Bracket(found: Survey, position: Int) {
  covered = found.pipes.get(position)?.coverage else return
  gap = covered.gap() else return
  above = found.pipes[..position].sum(it => it.coverage.pipe.length)
  middle = above + gap.start + gap.length().div(2, :down)

  <Band class="bracket" stretch={gap} length={covered.pipe.length}>
    <span style.--along="{share_of(found.length(), middle)}%">"Longest gap"</span>
  </Band>
}

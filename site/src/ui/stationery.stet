// The choice of paper, nib and border.
import ../rules/look { Border, Nib, Paper }
import ./work

pub view Stationery() {
  <fieldset>
    <legend>"Paper and ink"</legend>
    <div class="papers">
      for paper in Paper.all {
        <button
          class="plain"
          aria-pressed={work.look.paper == paper}
          style.background-color={paper.color}
          style.color={paper.ink}
          on.click={work.change(card => card.look.paper = paper)}
        >
          {paper.label}
        </button>
      }
    </div>
  </fieldset>
  <fieldset>
    <legend>"Nib"</legend>
    <div class="segmented">
      for nib in Nib.all {
        <button
          aria-pressed={work.look.nib == nib}
          on.click={work.change(card => card.look.nib = nib)}
        >
          {nib.label}
        </button>
      }
    </div>
  </fieldset>
  <fieldset>
    <legend>"Border"</legend>
    <div class="segmented">
      for border in Border.all {
        <button
          aria-pressed={work.look.border == border}
          on.click={work.change(card => card.look.border = border)}
        >
          {border.label}
        </button>
      }
    </div>
  </fieldset>
}

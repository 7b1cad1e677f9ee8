// The bar along the bottom, which says what's going on and where all of the cloth is.
import ../rules/quilt { bed }
import ../rules/shortfall { Shortfall }
import ./captions { caption, notice }
import ./pointing
import ./studio
import ./toolbar

pub view Accounts() {
  live ledger = studio.current.quilter.quilt.ledger()
  live put_in = studio.current.quilter.quilt.put_in
  live piece_count = studio.current.quilter.quilt.pieces.size
  live shortfall = Shortfall(studio.current.quilter.quilt, studio.current.quilter.sketch)

  <footer class="accounts">
    <p class="caption">{caption(studio.current, toolbar.pace, pointing.piece)}</p>
    <div class="notice">
      if notice(@shortfall) is some(words) { <p class="shortage">{words}</p> }
    </div>
    <div class="tape" aria-hidden="true">
      <span class="shown" style.flex-grow={@ledger.shown}></span>
      <span class="seams" style.flex-grow={@ledger.seams}></span>
      <span class="bag" style.flex-grow={@ledger.bag}></span>
      <span class="waste" style.flex-grow={@ledger.waste}></span>
    </div>
    <dl>
      <Figure class="shown" label="Quilt" area={@ledger.shown}/>
      <Figure class="seams" label="Seams" area={@ledger.seams}/>
      <Figure class="bag" label="Bag" area={@ledger.bag}/>
      <Figure class="waste" label="Waste" area={@ledger.waste}/>
      <div class="total"><dt>"= All the cloth"</dt><dd>"{@put_in.with_commas()} cm²"</dd></div>
    </dl>
    <p class="tally">
      "{@piece_count.with_noun("piece", "pieces")}, {@ledger.shown * 100 / bed.area()}% of the bed"
    </p>
  </footer>
}

view Figure(label: Str, area: Int, ...div) {
  <div ...><dt>{label}</dt><dd>{area.with_commas()}</dd></div>
}

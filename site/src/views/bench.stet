// The workbench, where one size at a time is walked.
import icons { Icon }
import widgets/tabs
import ../state/work
import ./allowances_dialog { AllowancesDialog }
import ./close_up { CloseUp }
import ./size_tabs { SizeTabs }
import ./span_table { SpanTable }
import ./stage { Stage }
import ./transport { Transport }

pub view Bench() {
  var is_loading = false

  <section class="bench sheet" aria-label="The walk">
    <SizeTabs/>
    <tabs.Panel id="sizes">
      <div class="tabletop"><Stage/><CloseUp/></div>
      <Transport/>
      <SpanTable/>
    </tabs.Panel>
    <footer>
      <p>
        "Lengths are in millimeters, along the stitching line. An amount holds for every size "
        "unless it’s by size, and a percentage is of the piece that’s meant to be shorter, or longer."
      </p>
      <button class="small" on.click={@is_loading = true}>
        <Icon name={icons.file_input}/>"Load allowances"
      </button>
      <label>
        "Tolerance per span ±"
        <input
          inputmode="decimal"
          form="correction"
          required
          aria-label="Tolerance"
          value={work.seam.tolerance}
          on.change={work.set_tolerance(value)}
        />
        "mm"
      </label>
      <label>
        "Whole seam ±"
        <input
          inputmode="decimal"
          form="correction"
          required
          aria-label="Whole-seam tolerance"
          value={work.seam.whole_tolerance}
          on.change={work.set_whole_tolerance(value)}
        />
        "mm"
      </label>
    </footer>
  </section>
  if @is_loading { <AllowancesDialog on.close={@is_loading = false}/> }
}

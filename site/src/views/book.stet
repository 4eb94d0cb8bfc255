// The proof as a book: the marked-up sheet, and then a page for each stop.
import icons { Icon }
import widgets/tabs
import ../desk
import ../proof/itinerary { calls_of }
import ./proof_page { ProofPage }
import ./stop_page { StopPage }

type Turn = forward | back

var chosen_page = 0
var last_turn: Turn? = none

live calls = calls_of(desk.pallets)

// Page 0 is the sheet. An edit to the route may take the chosen page away.
live page = min(@chosen_page, @calls.size)

pub fn turn_to(wanted: Int) {
  if not 0 <= wanted <= @calls.size { return }
  if wanted != @page {
    @last_turn = if wanted > @page { :forward } else { :back }
  }

  @chosen_page = wanted
  Window.scroll_into_view("book-top")
}

pub fn turn_by(pages: Int) { turn_to(@page + pages) }

fn title_of(number: Int) -> Text { @calls.get(number - 1)?.name() else "The proof" }

pub view Book() {
  <div class="book">
    <div id="book-top"></div>
    <div class="tab-strip screen-only">
      <tabs.Tabs
        id="pages"
        class="thumb-index"
        aria-label="Pages"
        items={List.filled_by(@calls.size + 1, number => Int(number))}
        selected={@page}
        on.select={turn_to(value)}
      >
        view label(number) {
          if @calls.get(number - 1) is some(call) {
            <span class="roundel" aria-hidden="true">"{call.stop}"</span>
          }
          {title_of(number)}
        }
      </tabs.Tabs>
    </div>
    <tabs.Panel id="pages" class="leaves">
      <article
        class="leaf"
        class.turned-forward={@last_turn == :forward}
        class.turned-back={@last_turn == :back}
        key={(desk.folder, @page)}
      >
        if @calls.get(@page - 1) is some(call) { <StopPage call={call}/> } else { <ProofPage/> }
      </article>
      <Folio/>
    </tabs.Panel>
  </div>
}

view Folio() {
  <footer class="folio screen-only">
    <button
      class="ghost small"
      aria-label="Previous page"
      disabled={@page == 0}
      on.click={turn_by(-1)}
    >
      <Icon name={icons.arrow_left}/>
      if @page > 0 { <span class="wide-only">{title_of(@page - 1)}</span> }
    </button>
    <span class="page-number aside">"Page {@page + 1} of {@calls.size + 1}"</span>
    <button
      class="ghost small"
      aria-label="Next page"
      disabled={@page == @calls.size}
      on.click={turn_by(1)}
    >
      if @page < @calls.size { <span class="wide-only">{title_of(@page + 1)}</span> }
      <Icon name={icons.arrow_right}/>
    </button>
  </footer>
}

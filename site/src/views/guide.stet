// The guide to the notation, and to how the sums are done.
import widgets/dialog

data Topic { key title: Text, example: Text, explanation: Text }

const cartons = Topic {
  title: "Cartons",
  example: "flour 400x300x200 12kg holds 90kg\neggs: 40 × 30 × 24 cm, 7.5 kg, max 12 kg",
  explanation: "These go under Cartons. After the name come the length, width and height, the weight, "
    + "and the most that one carton can have on top. Six columns from a spreadsheet will do too, in "
    + "that order, in mm and kg. A line with no digit and three or more columns is a header, and isn't "
    + "read. Every carton below it is queried until you delete it or start it with #.",
}

const sheet_topics = [
  Topic {
    title: "The route",
    example: "Route: Corner Deli, Hill School",
    explanation: "List the stops in the order they're reached, above the pallets that go to them. "
      + "Divide them with commas, semicolons, bars, tabs, arrows or “then”. If there are none of those, "
      + "a dash or a slash with a space on each side divides them. “And” and “to” never do. "
      + "Before the colon may come only names such as a pallet has, times and “van”. Other words go "
      + "after a # at the end of the line. With no route, use stop numbers, but no moves are offered.",
  },
  Topic {
    title: "Pallets",
    example: "Pallet A\nPallet B euro chilled\nPallet C-12 1200x1200  # by the door",
    explanation: "Each starts at its heading, and has the house's deck unless you give another. "
      + "After “Pallet” or “Plt” may come a name. That's one letter, or a whole number with up to two "
      + "letters before it and one after it, such as #3, 2b or PL-0042. Then you can give one deck, in "
      + "millimetres or as euro, eur or epal, and the words chilled, frozen or ambient, which say where "
      + "its layers may be moved. Other words go after a #, and a heading with such a remark needs a "
      + "name. Any other heading is queried, and starts no new pallet. So is one that has an earlier "
      + "pallet's name, unless a route lies between them.",
  },
  Topic {
    title: "Layers",
    example: "8 flour for Hill School\n2. flour x8 -> school\nDeli: 8 cases of eggs\n4 eggs (stop 1)  # a remark",
    explanation: "Write them from the bottom up, each with one kind of carton and one stop. Give the "
      + "carton's whole name, with its words in order. Case, plurals and punctuation don't matter. Part "
      + "of a stop's name is enough if it fits no other. Whatever is unclear is queried in blue. So is a "
      + "second name for one stop on a pallet, if each name has a word that the other lacks, since they "
      + "may be two stops.",
  },
  Topic {
    title: "Runs of layers",
    example: "Pallet D\n8 flour for Hill School\n8 flour\n8 eggs for Deli\neggs x4",
    explanation: "A line with just a count and a carton is for the same stop as the layer before it on "
      + "its pallet, and its reading says which line gave that stop. Blank lines and remarks between "
      + "them don't matter. Give the stop again on each pallet, and after a route or a queried line. "
      + "A line that ends in a dash, a colon or an opening bracket is asked for its stop. "
      + "Swaps and moves never write a stop in, so none is offered that would change a layer's stop, "
      + "or leave it without one.",
  },
]

const sums = [
  (
    "Crushing.",
    "A layer carries all that's above it. Under a smaller layer, only the cartons that it covers share the load.",
  ),
  ("Overhang.", "Cartons stand upright in the rows that fit best, centred on the deck."),
  (
    "Restacking.",
    "The driver piles whatever is in the way beside the pallet, so the top layer ends up underneath, and then puts it back.",
  ),
]

const corrections = [
  (
    "Swaps.",
    "Two layers of one pallet change places. That's offered only if it clears or eases a fault, and makes none new or worse.",
  ),
  (
    "Moves.",
    "If no swap helps, one layer may go to another pallet, on the same terms, and a caret shows where. "
      + "That pallet has to be under the same Route line, with no query between the two, and have the "
      + "same temperature words. None counts as ambient. “Van:” isn't read, so give each van its own "
      + "Route line. A new pallet is the last resort. The moved line loses its layer number.",
  ),
  (
    "Undo.",
    "The margin can undo a swap or a move until something else changes one of its pallets. What you've done since to other pallets is kept. "
      + "Ctrl+Z does what the Undo button does, and Ctrl+Shift+Z what Redo does.",
  ),
]

pub view Guide(on.close) {
  <dialog.Sheet side={:right} class="guide" aria-label="Guide" on.close={on.close()}>
    <div class="guide-head">
      <h2>"How to write a sheet"</h2>
      <button class="small" on.click={on.close()}>"Close"</button>
    </div>
    for topic in sheet_topics { <Explained topic={topic}/> }
    <Explained topic={cartons}/>
    <div class="topic">
      <h3>"How it's checked"</h3>
      for (name, rule) in sums key name { <p><b>{name}</b>" {rule}"</p> }
    </div>
    <div class="topic">
      <h3>"What the margin offers"</h3>
      for (name, rule) in corrections key name { <p><b>{name}</b>" {rule}"</p> }
      <p class="aside">"The arrow keys turn the pages. Your sheets never leave this browser."</p>
    </div>
  </dialog.Sheet>
}

view Explained(topic: Topic) {
  <div class="topic">
    <h3>{topic.title}</h3>
    <pre>{topic.example}</pre>
    <p>{topic.explanation}</p>
  </div>
}

// The products that a part is followed across, with the clerk's choices about them.
import text_search
import widgets/combobox
import ../logbook
import ../rules/choices { Candidate, Choice }
import ../viewing

pub view PartProducts(part: Str) {
  var typed = ""
  live candidates = choices.candidates(part, viewing.shown_report.log, logbook.choices)
  live addable = choices.addable(@candidates, logbook.log)

  fn add(product: Text) {
    @typed = ""
    choose(Choice { part, product, is_added: true })
  }

  <section class="panel part-products">
    <h3>"Products that use this part"</h3>
    <p>"With two or more, they're also searched together, as \"All products\"."</p>
    <ul>
      for candidate in @candidates { <ProductRow part={part} candidate={candidate}/> }
    </ul>
    if not @addable.is_empty() {
      <label>
        "Add a product"
        <combobox.Combobox
          text={@typed}
          options={@addable.filter(product => text_search.contains(product, @typed.trim()))}
          mode={:auto_highlight}
          no_options="No other product with totals has that name."
          on.input={@typed = value}
          on.pick={add(value)}
        >
          view row(product) { {product} }
        </combobox.Combobox>
      </label>
    }
  </section>
}

view ProductRow(part: Str, candidate: Candidate) {
  live leaving_out = Choice { part, product: candidate.product, is_added: false }
  live is_added = candidate.choice?.is_added
  live verb = match @is_added {
    none => "Leave out"
    some(true) => "Take back"
    some(false) => "Bring back"
  }

  <li class.left-out={@is_added == false}>
    <span>{candidate.product}</span>
    if @is_added is some(added) {
      <small>
        if added { "added" } else { "left out" }
      </small>
    }
    <button
      class="link"
      aria-label="{@verb} {candidate.product}"
      on.click={if candidate.choice is some(made) { take_back(made) } else { choose(@leaving_out) }}
    >
      {@verb}
    </button>

    // Once it has a call of its own, taking back the addition would no longer remove it.
    if @is_added == true and candidate.has_call {
      <button
        class="link"
        aria-label="Leave out {candidate.product}"
        on.click={choose(@leaving_out)}
      >
        "Leave out"
      </button>
    }
  </li>
}

fn choose(choice: Choice) {
  viewing.stay()
  what = if choice.is_added { "Added {choice.product} to" } else { "Left {choice.product} out of" }
  logbook.change([], [:choice(choice)], "{what} the products for {choice.part}.")
}

fn take_back(choice: Choice) {
  viewing.stay()

  // A product with no call has a finding only while it's added.
  if viewing.topic is some(:one_product(shown))
      and choice.names(shown.product)
      and logbook.latest_report.finding_for(shown) is none {
    viewing.choose(:all_products(shown.part))
  }

  what = if choice.is_added {
    "adding {choice.product} to"
  } else {
    "leaving {choice.product} out of"
  }

  logbook.change([:choice(choice)], [], "Took back {what} the products for {choice.part}.")
}

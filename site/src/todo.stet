// The list of things to fix.
import icons { Icon }
import ./advice
import ./agenda { Item, Repeats }
import ./complaints { Complaint, Excerpt }
import ./desk
import ./wording

// A list shows this many of its rows or places until she asks for the rest.
const first_few = 4

pub view TodoList(items: [Item]) {
  <ol class="todo">
    for at, item in items {
      <li class="item tone-{item.topic.kind.urgency.name}">
        <span class="rank" aria-hidden="true">"{at + 1}"</span>
        <div class="body">
          <header>
            <h3>{wording.title(item)}</h3>
            <span class="urgency">{item.topic.kind.urgency.label}</span>
          </header>
          if item.topic.kind.urgency == :error {
            <ErrorDetails item={item}/>
          } else {
            <WarningDetails item={item}/>
          }
        </div>
      </li>
    }
  </ol>
}

view Advice(item: Item) {
  for paragraph in advice.for_item(item) { <p class="advice">{paragraph}</p> }
}

view ErrorDetails(item: Item) {
  live to_fix = item.to_fix()
  live aftermath = item.aftermath()

  first = item.complaints.first() else return

  <div class="places">
    if @to_fix.size > 1 { <span class="count">"{@to_fix.size} times"</span> }
    <Spots complaints={@to_fix}/>
  </div>
  if first.source == :latex {
    <div class="evidence">
      <samp>"! {first.message}"</samp>
      if first.excerpt is some(excerpt) { <Quoted excerpt={excerpt} reader="TeX"/> }
    </div>
  } else {
    <BibQuotes errors={item.complaints}/>
  }
  <Advice item={item}/>
  if not @aftermath.is_empty() { <Aftermath errors={@aftermath}/> }
}

view Quoted(excerpt: Excerpt, reader: Str) {
  <code class="excerpt">
    {excerpt.before} <span class="caret" title="{reader} had read this far"></span> {excerpt.after}
  </code>
}

// BibTeX's messages don't say which entry they're about, so each repeat needs its own quote.
view BibQuotes(errors: [Complaint]) {
  live quoting = errors.filter(it => it.excerpt is not none)

  for error in @quoting.first_items(first_few) key error.entry {
    excerpt = error.excerpt else continue
    <div class="evidence">
      if errors.size > 1 { <samp>{wording.describe_place(error.place)}</samp> }
      <Quoted excerpt={excerpt} reader="BibTeX"/>
    </div>
  }
}

view Aftermath(errors: [Complaint]) {
  <details class="aftermath">
    <summary>
      "{errors.size.with_noun("later error is", "later errors are")} likely just the aftermath"
    </summary>
    for error in errors key error.entry {
      <div class="places"><samp>{error.message}</samp> <Spots complaints={[error]}/></div>
    }
  </details>
}

view WarningDetails(item: Item) {
  var shows_all = false
  live groups = agenda.group_repeats(item.complaints)
  live shown = if @shows_all { @groups.size } else { first_few }

  <Advice item={item}/>
  <ul>
    for group in @groups.first_items(@shown) key group.subject { <RepeatsRow group={group}/> }
  </ul>
  if @groups.size > first_few {
    <button class="link" on.click={@shows_all = not @shows_all}>
      if @shows_all { "Show fewer" } else { "Show all {@groups.size}" }
    </button>
  }
}

view RepeatsRow(group: Repeats) {
  count = group.complaints.size
  excess = group.worst_excess()

  <li class="repeats">
    <div class="about">
      <span class="subject">{group.subject}</span>
      if count > 1 { <span class="count">"{count} times"</span> }
      if group.is_unfound() { <span class="unfound">{wording.unfound_note}</span> }
      if excess > 0 {
        <span class="excess">
          // Like the black bar that LaTeX draws in a draft, but as wide as the excess.
          <span class="slug" style.width="{min(excess / 100, 100) + 1}pt"></span>
          "{if count > 1 { "up to " } else { "" }}{wording.describe_excess(excess)}"
        </span>
      }
    </div>
    <div class="places"><Spots complaints={group.complaints}/></div>
  </li>
}

view Spots(complaints: [Complaint]) {
  var shows_all = false
  live spots = wording.spots_of(complaints)
  live shown = if @shows_all { @spots.size } else { first_few }

  for spot in @spots.first_items(@shown) key spot.label {
    place = spot.first.place
    <button
      class="plain spot"
      on.click={desk.show_entry(spot.first.source, spot.first.entry)}
      class.uncertain={place.doubt is not none}
      title={spot.reasons}
    >
      <Icon name={if place.doubt is none { icons.file_text } else { icons.circle_question_mark }}/>
      {spot.text()}
    </button>
  }
  if @spots.size > first_few {
    <button class="link" on.click={@shows_all = not @shows_all}>
      if @shows_all { "fewer" } else { "and {@spots.size - first_few} more" }
    </button>
  }
}

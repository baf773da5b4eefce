// The tree of her files, which counts each one's complaints and narrows the list to it.
import icons { Icon }
import extra/tree_view
import ./complaints { Urgency }
import ./desk
import ./outline { Outline, Part, deepest }

fn items_under(parent: Text?, parts: Outline, depth: Int = 0) -> List<tree_view.Item> {
  var items = List<tree_view.Item>()
  for name, part in parts {
    if part.parent != parent or depth > deepest { continue }
    children = items_under(name, parts, depth: depth + 1)
    items.push(tree_view.Item { id: name, label: part.label, children, starts_open: true })
  }

  items
}

pub view Chapters() {
  live items = items_under(none, desk.parts)

  <aside class="chapters">
    <h2>"Your files"</h2>
    <tree_view.Tree
      items={@items}
      label="Your files"
      selected={desk.chosen_part}
      selects_branches={true}
      on.select={desk.choose_part(value)}
    >
      view text(row) {
        if desk.parts.get(row.id) is some(part) { <PartLabel name={row.id} part={part}/> }
      }
    </tree_view.Tree>
    <ul class="legend">
      for urgency in Urgency.all { <li class="tone-{urgency.name}">{urgency.label}</li> }
    </ul>
  </aside>
}

view PartLabel(name: Str, part: Part) {
  <span class="part" title={name}>
    <span class="label"><span>{part.label}</span> <small>{part.caption()}</small></span>
    if desk.clear_parts.has(name) {
      <span class="clear tone-good"><Icon name={icons.check}/>"All clear"</span>
    }
    for urgency in Urgency.all {
      count = part.count(urgency)
      if count > 0 {
        <span
          class="tally tone-{urgency.name}"
          role="img"
          aria-label="{urgency.label}: {count}"
          title={urgency.label}
        >
          "{count}"
        </span>
      }
    }
  </span>
}

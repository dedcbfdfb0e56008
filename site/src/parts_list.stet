// The parts that the joiner needs, and the settings of his shop.
import icons { Icon }
import unicode
import extra/data_table { column }
import ./board { longest_run_on, square_size, thickest, thinnest, widest_board }
import ./geometry { longest_board }
import ./job {
  Allowances, Part, Seen, Shop, most_at_an_end, most_of_one_part, most_on_a_face, most_on_an_edge,
  most_parts, smallest_part,
}
import ./marks { hue_of }
import ./number_field { NumberField, OptionalField, TenthsField }
import ./sawing { narrowest_kerf, widest_kerf }
import ./workshop

// They can't be sorted, since a row would jump away while it was being edited.
const columns = [
  column("name", "Part", sortable: false),
  column("length", "Length", sortable: false),
  column("width", "Width", sortable: false),
  column("thickness", "Thickness", sortable: false),
  column("quantity", "Quantity", sortable: false),
  column("seen", "Faces seen", sortable: false),
  data_table.actions_column("Remove", width: 48),
]

pub view PartsList() {
  live table = data_table.table(workshop.job.parts, part => "{part.id}", columns, data_table.Query {
    page_size: most_parts,
  })

  <section class="panel parts" aria-label="Parts">
    <header>
      <hgroup>
        <h2>"Parts you need"</h2>
        <p>"Finished sizes are in millimetres, and the length goes with the grain."</p>
      </hgroup>
      <button disabled={workshop.job.parts.size == most_parts} on.click={add_part()}>
        <Icon name={icons.plus}/>"Add a part"
      </button>
    </header>
    <data_table.Table
      table={@table}
      label="Parts you need"
      cards={false}
      empty="No parts yet. Add one, and it's marked on a board at once."
    >
      view cell(part, field) { <PartCell part={part} field={field}/> }
    </data_table.Table>
    <AllowanceSettings allowances={workshop.job.shop.allowances}/>
    <ShopSettings shop={workshop.job.shop}/>
  </section>
}

fn add_part() {
  if workshop.add_part() is some(id) { Window.focus("part-name-{id}") }
}

// A part can't be left without a name, since that's how the cuts refer to it.
fn rename(id: Int, typed: Str) {
  name = Text(unicode.trim(typed))
  if not name.is_empty() { workshop.change_part(id, it => it.name = name) }
}

view PartCell(part: Part, field: Str) {
  match field {
    "name" => <span class="name">
      <span class="part-dot" style.--hue={hue_of(part)}></span>
      <input
        id="part-name-{part.id}"
        aria-label="Name of {part.name}"
        maxlength="40"
        value={part.name}
        on.change={rename(part.id, value)}
      />
    </span>
    "length" => <NumberField
      label="Length of {part.name}"
      number={part.length}
      least={smallest_part}
      most={longest_board}
      on.enter={workshop.change_part(part.id, it => it.length = value)}
    />
    "width" => <NumberField
      label="Width of {part.name}"
      number={part.width}
      least={smallest_part}
      most={widest_board}
      on.enter={workshop.change_part(part.id, it => it.width = value)}
    />
    "thickness" => <OptionalField
      label="Thickness of {part.name}"
      number={part.thickness}
      least={thinnest}
      most={thickest}
      on.enter={workshop.change_part(part.id, it => it.thickness = value)}
    />
    "quantity" => <NumberField
      label="Quantity of {part.name}"
      number={part.quantity}
      least={1}
      most={most_of_one_part}
      on.enter={workshop.change_part(part.id, it => it.quantity = value)}
    />
    "seen" => <select
      aria-label="Faces seen of {part.name}"
      value={part.seen}
      on.change={workshop.change_part(part.id, it => it.seen = value)}
    >
      for seen in Seen.all { <option value={seen.name}>{seen.label}</option> }
    </select>
    else => <button
      class="ghost icon small"
      aria-label="Remove {part.name}"
      on.click={workshop.remove_part(part.id)}
    >
      <Icon name={icons.x}/>
    </button>
  }
}

view AllowanceSettings(allowances: Allowances) {
  <div class="shop allowances" role="group" aria-label="Allowances">
    <span>"Allowances, in millimetres:"</span>
    <span>
      <NumberField
        label="Allowance at each end"
        number={allowances.end}
        least={0}
        most={most_at_an_end}
        on.enter={workshop.change_shop(it => it.allowances.end = value)}
      />
      "at each end"
    </span>
    <span>
      <NumberField
        label="Allowance on each edge"
        number={allowances.edge}
        least={0}
        most={most_on_an_edge}
        on.enter={workshop.change_shop(it => it.allowances.edge = value)}
      />
      "on each edge"
    </span>
    <span>
      <NumberField
        label="Allowance on each face"
        number={allowances.face}
        least={0}
        most={most_on_a_face}
        on.enter={workshop.change_shop(it => it.allowances.face = value)}
      />
      "on each face"
    </span>
    <span>
      <NumberField
        label="Allowance past a split"
        number={allowances.split}
        least={0}
        most={longest_run_on}
        step={square_size}
        on.enter={workshop.change_shop(it => it.allowances.split = value)}
      />
      "past a split"
    </span>
  </div>
}

view ShopSettings(shop: Shop) {
  <div class="shop">
    <span>
      "The saw takes"
      <TenthsField
        label="Saw kerf"
        measure={shop.kerf}
        least={narrowest_kerf}
        most={widest_kerf}
        on.enter={workshop.change_shop(it => it.kerf = value)}
      />
      "mm"
    </span>
    <span>
      "Keep leftovers from"
      <NumberField
        label="Shortest leftover"
        number={shop.shortest_leftover}
        least={smallest_part}
        most={longest_board}
        on.enter={workshop.change_shop(it => it.shortest_leftover = value)}
      />
      "×"
      <NumberField
        label="Narrowest leftover"
        number={shop.narrowest_leftover}
        least={smallest_part}
        most={widest_board}
        on.enter={workshop.change_shop(it => it.narrowest_leftover = value)}
      />
      "mm"
    </span>
  </div>
}

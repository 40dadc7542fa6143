// Choosing the parts that a section describes.
import editing { Draft }
import text_search
import widgets/combobox { Option }
import ../../share/part_labels { part_label }
import ../../src/parts { ListedPart }
import ../../src/sections { PartIds }

fn option_for(part: ListedPart) -> Option {
  Option { value: part.id, label: part_label(part.name, part.code) }
}

pub fn part_options(parts: [ListedPart], typed: Str) -> List<Option> {
  parts.map(option_for).filter(option => text_search.contains(option.label, typed))
}

pub view PartPicker(edit part_ids: Draft<PartIds>, parts: List<ListedPart>, on.new_part) {
  var typed = ""
  live chosen =
    @part_ids.filter_map(id => parts.first_where(it => it.id == id.text()).map(option_for))

  fn choose(options: [Option]) {
    @part_ids.clear()
    for option in options { @part_ids.push(Draft.of(option.value)) }
  }

  <div class="part-picker">
    <div class="row">
      <label for="parts">"Parts that it describes"</label>
      <button type="button" class="link end" on.click={on.new_part()}>"List a new part"</button>
    </div>
    <combobox.MultiSelect
      id="parts"
      placeholder="Find a part"
      form-part={edit @part_ids}
      chosen={@chosen}
      options={part_options(parts, @typed)}
      no_options="No listed part matches."
      on.search={@typed = value}
      on.change={choose(value)}
    />
  </div>
}

// What's printed of each entry: all of it, or the fields that `--print label,a` names.
import ./field_list
import ./shape { Shape }

pub type Selection {
  // Where the printed fields are in the record. With none, the whole entry is printed.
  pub readonly positions: List<Size>?,
  // The shape of what's printed.
  pub readonly shape: Shape,
}

// Takes the fields' names, with commas between them.
pub fn Selection.new(names: Text?, whole: Shape) -> Selection {
  claim if names is none {
    succeeds and result.positions is none and result.shape == whole
  }

  claim if succeeds and names is some(text) {
    whole is :record(all)
      and result.shape is :record(printed)
      and result.positions is some(positions)
      and field_list.parse(text, all, :print) returns named
      and positions == named
      and printed.size == positions.size
      and every i, at in positions { at < all.size and printed[i] == all[at] }
  }

  text = names else return Selection { positions: none, shape: whole }
  fields = field_list.fields_of(whole, :print)
  positions = field_list.parse(text, fields, :print)
  Selection { positions, shape: :record(positions.map(at => fields[at])) }
}

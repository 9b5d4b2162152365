// A value in a form that many cells can share, though each has its own number in the map.

pub type Form =
  | plain(i128)
  | map(offset: i128)  // the cell's number in the map, and this much more

// What a field's map says of one cell: its number, and which number marks a hole.
pub data Ground { number: Int, no_data: Int? }

// A field without a map has only plain forms, which don't look at this number.
pub const no_map = Ground { number: 0, no_data: none }

pub spec fn Form.is_hole(self, ground: Ground) -> Bool {
  ground.no_data is some(hole) and match self {
    :plain(number) => number == hole
    :map(_) => ground.number == hole
  }
}

// What the form comes to in a cell.
pub spec fn Form.total(self, ground: Ground) -> Int {
  match self {
    :plain(number) => number
    :map(offset) => if @is_hole(ground) { ground.number } else { ground.number + offset }
  }
}

pub fn Form.value(self, ground: Ground) -> i128 {
  claim result == @total(ground)

  match self {
    :plain(number) => number
    :map(_) if ground.no_data == ground.number => ground.number
    :map(offset) => offset + ground.number
  }
}

pub fn Form.adjusted(self, amount: i128, no_data: Int?) -> Form {
  // It moves every cell but a hole.
  claim every ground: Ground {
    if ground.no_data == no_data {
      result.total(ground) == @total(ground) + if @is_hole(ground) { 0 } else { amount }
    }
  }

  match self {
    :plain(number) if no_data is some(hole) and number == hole => self
    :plain(number) => :plain(number + amount)
    :map(offset) => :map(offset + amount)
  }
}

// The first form of each number that these come to in a cell.
pub spec fn first_of_each(forms: [Form], ground: Ground) -> [Form] {
  claim every each in result { forms.has(each) }

  last = forms.last() else return []
  earlier = first_of_each(forms[..forms.size - 1], ground)
  is_repeat = any each in earlier { each.total(ground) == last.total(ground) }
  if is_repeat { earlier } else { earlier + [last] }
}

pub fn distinct(forms: [Form], ground: Ground) -> List<Form> {
  claim result == first_of_each(forms, ground)

  var kept = List<Form>()
  for at, next in forms {
    invariant kept == first_of_each(forms[..at], ground)

    if not kept.any(each => each.value(ground) == next.value(ground)) { kept.push(next) }
  }

  kept
}

pub spec fn is_untied(forms: [Form], ground: Ground) -> Bool {
  every one in forms {
    every other in forms { one == other or one.total(ground) != other.total(ground) }
  }
}

// This is why a piece only has to be cut where its forms tie.
pub proof fn untied_cells_agree(forms: [Form], here: Ground, there: Ground) {
  about first_of_each(forms, here), first_of_each(forms, there)

  require is_untied(forms, here), is_untied(forms, there)

  claim first_of_each(forms, here) == first_of_each(forms, there)

  if not forms.is_empty() { untied_cells_agree(forms[..forms.size - 1], here, there) }
}

pub Form is Shown {
  fn text(self) -> Text {
    match self {
      :plain(number) => "{number}"
      :map(0) => "map"
      :map(offset) => if offset < 0 { "map{offset}" } else { "map+{offset}" }
    }
  }
}

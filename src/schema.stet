// Decides which fields are compared, and which column of each file holds each of them.
import ./display { visible }
import ./normalize { Normalization }
import ./side { Side }

// In a normalization rule, this stands for every field.
const every_field = "*"

// What the user said about fields, by their names.
pub data Rules {
  ignored: List<Text> = [],
  trimmed: List<Text> = [],
  caseless: List<Text> = [],
  numbers: List<Text> = [],
  rounded: Map<Text, Size> = Map(),  // to this many decimal places
  anchors: List<Text> = [],
}

fn Rules.check(self) {
  for name in @anchors {
    if @ignored.has(name) { fail Mismatch.ignored_anchor(name) }
  }
}

fn Rules.named_fields(self) -> List<Text> {
  normalized = @trimmed + @caseless + @numbers + @rounded.keys()
  @ignored + @anchors + normalized.filter(name => name != every_field)
}

fn Rules.normalization(self, name: Text) -> Normalization {
  places = @rounded.get(name) else @rounded.get(every_field)
  Normalization {
    trims: covers(@trimmed, name),
    ignores_case: covers(@caseless, name),
    is_number: covers(@numbers, name) or places is not none,
    places,
  }
}

fn covers(names: [Text], name: Text) -> Bool { names.has(name) or names.has(every_field) }

// `width` is how many columns the file has, and `columns` has the position of each compared field.
pub data Layout { width: Size, columns: List<Size> }

// The compared fields are in the order of the old file.
pub data Schema {
  names: List<Text>,
  normalizations: List<Normalization>,
  anchors: List<Size>,
  old_layout: Layout,
  new_layout: Layout,
}

pub type Mismatch =
  | unknown_field(Text)
  | repeated_field(Text, Side)
  | missing_field(Text, Side)
  | ignored_anchor(Text)
  | nothing_to_compare

pub fn Mismatch.message(self) -> Text {
  match self {
    :unknown_field(name) => "neither file has a field named \"{visible(name)}\""
    :repeated_field(name, side) => "the {side.label} file has two fields named \"{visible(name)}\""
    :missing_field(name, side) =>
      "the {side.label} file has no field named \"{visible(name)}\" (to leave it out, use --ignore)"
    :ignored_anchor(name) =>
      "the field named \"{visible(name)}\" is ignored, so it can't be an anchor"
    :nothing_to_compare => "every field is ignored, so there's nothing to compare"
  }
}

pub fn Schema.new(old_header: [Text], new_header: [Text], rules: Rules) -> Schema {
  rules.check()
  for name in rules.named_fields() {
    if not old_header.has(name) and not new_header.has(name) { fail Mismatch.unknown_field(name) }
  }

  old_columns = compared_columns(old_header, :old_file, rules)
  new_columns = compared_columns(new_header, :new_file, rules)
  for name, _ in new_columns {
    if not old_columns.has(name) { fail Mismatch.missing_field(name, :old_file) }
  }

  names = old_columns.keys()
  if names.is_empty() { fail Mismatch.nothing_to_compare }
  reordered =
    names.map(name => new_columns.get(name) else fail Mismatch.missing_field(name, :new_file))
  Schema {
    names,
    normalizations: names.map(name => rules.normalization(name)),
    anchors: rules.anchors.map(name => names.find(name) else panic("anchors aren't ignored")),
    old_layout: Layout { width: old_header.size, columns: old_columns.values() },
    new_layout: Layout { width: new_header.size, columns: reordered },
  }
}

fn compared_columns(header: [Text], side: Side, rules: Rules) -> Map<Text, Size> {
  var columns = Map<Text, Size>()
  for column, name in header {
    if rules.ignored.has(name) { continue }
    if columns.has(name) { fail Mismatch.repeated_field(name, side) }
    columns[name] = column
  }

  columns
}

pub fn Schema.layout(self, side: Side) -> read Layout {
  match side {
    :old_file => @old_layout
    :new_file => @new_layout
  }
}

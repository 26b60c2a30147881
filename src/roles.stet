// Gives each column its role, from the options and the header alone.
import ./sheet { refuse }

const block_names: List<Text> = ["block", "blocks"]
const replicate_names: List<Text> = ["rep", "replicate"]

// What the user said about the columns. The rest is worked out from the table.
pub data Roles {
  response: Text? = none,
  factors: List<Text> = [],
  blocks: List<Text> = [],
  ignored: List<Text> = [],
  whole: List<Text> = [],  // These factors were applied to whole plots.
  unit: Text? = none,      // This column has labels of whole plots.
}

// What a column other than the response is meant for.
pub type Role = factor | block | unit | ignored

// The options that name columns, each with the role that it gives. Of two that name one column, the
// later in this table wins, so that --ignore can be added when a refusal suggests it.
table Option | role: Role? {
  factor     | :factor
  block      | :block
  ignore     | :ignored
  response   | none
  unit       | :unit
  whole      | none
}

fn Roles.named_by(self, option: Option) -> List<Text> {
  match option {
    :factor => @factors
    :block => @blocks
    :ignore => @ignored
    :response => if @response is some(name) { [name] } else { [] }
    :unit => if @unit is some(name) { [name] } else { [] }
    :whole => @whole
  }
}

fn Roles.options_naming(self, name: Str) -> List<Option> {
  Option.all.filter(option => @named_by(option).has(name))
}

// Whether an option asks for this column as a factor or as blocks.
pub fn Roles.asks_for(self, name: Str) -> Bool {
  @options_naming(name).any(option => option.role is some(:factor | :block))
}

// Whether the option only amends the role that the column has otherwise. So --whole is checked
// later, against the factors that were found.
fn Roles.only_amends(self, option: Option, name: Str) -> Bool {
  option is :whole or option is :ignore and @asks_for(name)
}

pub fn Roles.check_names(self, header: [Text]) {
  named = Option.all.flat_map(option => {
    @named_by(option).filter(name => not @only_amends(option, name))
  })

  for name in named {
    if not header.has(name) {
      fail refuse("there's no column \"{name}\": the table has {header.join(", ")}")
    }

    if named.count(other => other == name) > 1 { fail refuse("the options name {name} twice") }
  }
}

fn is_block_name(name: Str) -> Bool { (block_names + replicate_names).has(name.lower_ascii()) }

pub fn Roles.response_column(self, header: [Text]) -> Int {
  if @response is some(name) { return header.find(name) else panic("names were checked") }

  column = header.find_last_where(
    name => @options_naming(name).is_empty() and not is_block_name(name)
  ) else fail refuse("no column is left to be the response")

  if header[column].to_float() is not none {
    fail refuse(
      "the first row looks like a run, and the table needs a header. If that row is the header, "
        + "use --response {header[column]}"
    )
  }

  column
}

pub fn Roles.unit_column(self, header: [Text]) -> Int? {
  claim match result {
    some(column) => @unit is some(unit) and header.get(column) == unit
    none => every name in header { @unit != name }
  }

  header.find(try @unit)
}

pub fn Roles.intended_role(self, name: Str) -> Role {
  if @options_naming(name).filter_map(option => option.role).last() is some(role) { return role }
  if is_block_name(name) { return :block }
  if @factors.is_empty() { :factor } else { :ignored }
}

// The leftmost column of blocks that has one of these names.
fn Roles.blocks_called(self, names: [Text], header: [Text]) -> Int? {
  header.find_where(name => {
    names.has(name.lower_ascii()) and @response != name and @intended_role(name) is :block
  })
}

// The columns of replicates and of block labels, whose blocks may lie within those replicates.
pub fn Roles.replicate_and_label(self, header: [Text]) -> (Int, Int)? {
  (try @blocks_called(replicate_names, header), try @blocks_called(block_names, header))
}

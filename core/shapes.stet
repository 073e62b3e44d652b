// Compiles a caller's tables into shapes. A shape says how one type of object is stored.

import ./absence { Absence }
import ./description { Field, Kind, LayoutError, Table, max_choices, max_nesting, type_name }
import ./inline_type { InlineType }
import ./unordered { Collection }
import ./wire { Fields, MessageError }

// Shapes are numbered in the order of their types' names. So adding a field or a table to a layout
// doesn't change how the existing shapes compare, and stored messages stay canonical.
pub type ShapeId = u32

pub const vtable_shape: ShapeId = 0

pub type Shape =
  | vtable
  | text
  | values(Collection, InlineType)  // The items are stored in place.
  | links(Collection, ShapeId)      // The items are objects.
  | table(TableShape)

// `members` are in the order that a canonical table stores them, and there's one for each slot.
// `slots` has the index in `members` of each slot's member.
pub type TableShape {
  pub readonly name: Text,
  pub readonly members: List<Member>,
  pub readonly slots: List<Size>,
}
  claim 4 + 2 * @members.size <= 65_535 and 4 + @members.sum(member => member.size) <= 65_535
  claim have_a_slot_each(@members) and have_their_tags(@members)
  claim lead_to_members(@slots, @members)
  claim every j in 0..@members.size {
    every i in 0..j { @members[i].storage.group() <= @members[j].storage.group() }
  }

pub type Member {
  pub readonly name: Text,  // The field's own name, without its table's.
  pub readonly slot: Size,
  pub readonly size: Size,
  pub readonly storage: Storage,
  pub readonly absence: Absence,
}
  claim match @storage {
    :value(value) => @size == value.size and @absence is not :empty_table
    :link(:always(_)) => @size == 4
    :link(:by_tag(_)) => @size == 4 and @slot > 0 and @absence is :unset | :refused
  }

pub spec fn have_a_slot_each(members: [Member]) -> Bool {
  every j in 0..members.size {
    members[j].slot < members.size and every i in 0..j { members[i].slot != members[j].slot }
  }
}

pub spec fn lead_to_members(slots: [Size], members: [Member]) -> Bool {
  slots.size == members.size
    and (every index in slots { index < members.size })
    and every i, member in members { slots.get(member.slot) == i }
}

pub spec fn have_their_tags(members: [Member]) -> Bool {
  every member in members {
    member.storage is not :link(:by_tag(_)) or any tag in members { tag.is_tag_of(member) }
  }
}

pub spec fn Member.is_tag_of(self, link: Member) -> Bool {
  @slot == link.slot - 1
    and @storage is :value(value)
    and value.limits == [255]
    and @absence is :content(default)
    and default == [0]
}

// A union is two members: its tag, which is a u8 whose default is 0, and in the next slot a link.
pub type Storage = value(InlineType) | link(Target)
pub type Target = always(ShapeId) | by_tag(List<ShapeId>)

// `identifier` is empty if there's none.
pub data Shapes { all: List<Shape>, root: ShapeId, identifier: List<u8> }
  where 0 < root < all.size <= 1 << 31
    and all[0] is :vtable
    and all[root] is :table(_)
    and identifier.size is 0 | 4
    and all.all(shape => has_known_targets(shape, all))

// Returns whether each link in a shape leads to one of `all`, and has a default that suits that.
pub fn has_known_targets(shape: Shape, all: [Shape]) -> Bool {
  match shape {
    :vtable | :text | :values(_, _) => true
    :links(_, item) => can_link_to(all, item, :unset)
    :table(source) => source.members.all(member => match member.storage {
      :value(_) => true
      :link(:always(target)) => can_link_to(all, target, member.absence)
      :link(:by_tag(choices)) => choices.all(target => can_link_to(all, target, :unset))
    })
  }
}

pub fn can_link_to(all: [Shape], target: ShapeId, absence: Absence) -> Bool {
  match (all.get(target) else return false, absence) {
    (:vtable, _) => false
    (_, :unset | :refused) | (:text, :content(_)) | (:table(_), :empty_table) => true
    (:values(_, _) | :links(_, _), :content(default)) => default.is_empty()
    else => false
  }
}

// Whether a link can lead to an object with this shape.
pub spec fn Shapes.is_target(self, id: Int) -> Bool {
  0 <= id < @all.size and @all[id] is not :vtable
}

pub spec fn Shapes.is_table(self, id: Int, shape: TableShape) -> Bool {
  0 <= id < @all.size and @all[id] is :table(found) and identical(found, shape)
}

const max_table_size = 65_535

pub fn compile(root: Str, tables: [Table], identifier: Str? = none) -> Shapes fails LayoutError {
  if identifier is some(text) and text.size != 4 { fail :bad_identifier(text) }

  var tables_by_name = Map<Text, Table>(), kinds = Map<Text, Kind>()
  for each in tables {
    if tables_by_name.has(each.name) { fail :duplicate_table(each.name) }
    tables_by_name[each.name] = each
    collect_objects(:table(each.name), edit kinds)
    for field in each.fields {
      name = full_name(each.name, field.name)
      if not nests_within(field.kind, max_nesting) { fail :too_deep(name) }
      validate(field.kind, name)
      collect_objects(field.kind, edit kinds)
    }
  }

  if not tables_by_name.has(root) { fail :unknown_table(root) }

  var compiler = Compiler { tables: tables_by_name, ids: Map() }
  names = kinds.keys().sorted()
  for index, name in names { compiler.ids[name] = u32(index + 1) }

  var all: List<Shape> = [:vtable]
  for name in names { all.push(compiler.shape(kinds[name])) }

  // allow(slow-guard): it runs once for each layout, and the proofs about messages rely on it.
  Shapes { all, root: compiler.id(:table(root)), identifier: copy (identifier else "").bytes }
}

// Returns a field's name as an error gives it.
fn full_name(table_name: Str, field_name: Str) -> Text { "{table_name}.{field_name}" }

// This looks no deeper than `levels`, so it's safe on any kind.
fn nests_within(kind: Kind, levels: Size) -> Bool {
  match kind {
    :struct(members) => levels > 0 and members.all(member => nests_within(member, levels - 1))
    :list(item) | :bag(item) | :set(item) => levels > 0 and nests_within(item, levels - 1)
    else => true
  }
}

fn validate(kind: Kind, field: Str) fails LayoutError {
  claim terminates

  match kind {
    :struct(_) if InlineType.of(kind) is none => fail :bad_struct(field)
    :union(names) if names.size > max_choices => fail :bad_union(field)
    :list(item) | :bag(item) | :set(item) => {
      if item is :union(_) { fail :bad_union(field) }
      validate(item, field)
    }
    else => {}
  }
}

// Adds each type of object that `kind` mentions, under its name.
fn collect_objects(kind: Kind, edit kinds: Map<Text, Kind>) {
  match kind {
    :text | :table(_) => kinds[type_name(kind)] = kind
    :list(item) | :bag(item) | :set(item) => {
      kinds[type_name(kind)] = kind
      collect_objects(item, edit kinds)
    }
    :union(names) => for name in names { kinds[type_name(:table(name))] = :table(name) }
    else => {}
  }
}

type Compiler { tables: Map<Text, Table>, ids: Map<Text, ShapeId> }

fn Compiler.id(self, kind: Kind) -> ShapeId { @ids[type_name(kind)] }

fn Compiler.storage(self, kind: Kind) -> Storage {
  if kind is :union(names) { return :link(:by_tag(names.map(name => @id(:table(name))))) }
  if InlineType.of(kind) is some(value) { :value(value) } else { :link(:always(@id(kind))) }
}

fn Compiler.shape(self, kind: Kind) -> Shape fails LayoutError {
  match kind {
    :text => :text
    :table(name) => :table(@table_shape(@tables.get(name) else fail :unknown_table(name)))
    :list(item) => @collection_shape(:list, item)
    :bag(item) => @collection_shape(:bag, item)
    :set(item) => @collection_shape(:set, item)
    else => panic("only the kinds that are objects get a shape")
  }
}

fn Compiler.collection_shape(self, collection: Collection, item: Kind) -> Shape {
  if InlineType.of(item) is some(value) {
    :values(collection, value)
  } else {
    :links(collection, @id(item))
  }
}

fn Compiler.table_shape(self, source: Table) -> TableShape fails LayoutError {
  // Each field is in its own slot, where absence means what the layout says of that field.
  claim if succeeds {
    has_fields(result.members, source.fields, source.fields.size)
  }

  var members = List<Member>()
  for index, field in source.fields {
    invariant has_fields(members, source.fields, index)
    invariant every i, member in members { member.slot == i }
    invariant have_their_tags(members)

    if field.kind is :union(_) {
      members.push(Member {
        name: field.name,
        slot: members.size,
        size: 1,
        storage: @storage(:u8),
        absence: :content([0]),
      })
    }

    storage = @storage(field.kind)
    members.push(Member {
      name: field.name,
      slot: members.size,
      size: if storage is :value(value) { value.size } else { 4 },
      storage,
      absence: @absence(field) else fail :bad_default(full_name(source.name, field.name)),
    })
  }

  table_size = 4 + members.sum(member => member.size)
  vtable_size = 4 + 2 * members.size
  if max(table_size, vtable_size) > max_table_size { fail :table_too_large(source.name) }

  prove have_a_slot_each(members)
  members.sort_by(member => member.storage.group())
  TableShape { name: source.name, slots: slots_of(members), members }
}

// Returns the members' indexes, in the order of their slots.
fn slots_of(members: [Member]) -> List<Size> {
  proved require have_a_slot_each(members)
  claim lead_to_members(result, members)

  var indexes: List<Size> = List.filled_by(members.size, index => index)
  indexes.sort_by(index => members[index].slot)
  spec sorted = indexes.map(index => members[index].slot)
  proof rising_numbers_spread(sorted, 0, sorted.size - 1)
  indexes
}

// Numbers that rise by at least 1 each are at least as far apart as their positions.
proof fn rising_numbers_spread(numbers: [Size], low: Int, high: Int) {
  require every i in 1..numbers.size { numbers[i - 1] < numbers[i] }
  require 0 <= low, high < numbers.size
  decreases max(high - low, 0)
  claim every i in low..=high {
    numbers[low] + (i - low) <= numbers[i] <= numbers[high] - (high - i)
  }

  if low < high {
    rising_numbers_spread(numbers, low + 1, high)
    rising_numbers_spread(numbers, low, high - 1)
  }
}

// Whether the members are those of the first `count` fields.
spec fn has_fields(members: [Member], fields: [Field], count: Int) -> Bool {
  0 <= count <= fields.size and members.size == slots_for(fields, count) and every i in 0..count {
    any member in members {
      member.slot == slots_for(fields, i + 1) - 1
        and Absence.of(fields[i].kind, fields[i].if_absent) == member.absence
    }
  }
}

// How many slots the first `count` fields take.
pub spec fn slots_for(fields: [Field], count: Int) -> Int {
  last = fields.get(count - 1) else return 0
  slots_for(fields, count - 1) + if last.kind is :union(_) { 2 } else { 1 }
}

fn Compiler.absence(self, field: Field) -> Absence? {
  // A table with a required field can't be empty.
  if field.if_absent is :empty
      and field.kind is :table(name)
      and @tables.get(name) is some(target) {
    if target.fields.any(each => each.if_absent is :refuse) { return none }
  }

  Absence.of(field.kind, field.if_absent)
}

// Storing the groups in this order leaves no gaps, and keeps a table's links together.
pub fn Storage.group(self) -> Int {
  :value(value) = self else return 1
  match value.alignment {
    8 => 0
    4 => 2
    2 => 3
    else => 4
  }
}

// Fails unless this member may be absent from the table, which it is.
pub fn Member.allow_absence(self, owner: TableShape, source: Fields) fails MessageError {
  proved require @slot < 1 << 16
  claim never panics

  if @absence is :refused { fail :missing_field(full_name(owner.name, @name)) }
  if @storage is :link(:by_tag(choices)) { _ = source.union_tag(@slot - 1, choices.size) }
}

// Returns the shape that a link leads to. It's in this slot of the table, and is present.
pub fn Target.shape(self, source: Fields, slot: Size) -> ShapeId fails MessageError {
  proved require self is :always(_)
    or (0 < slot < 1 << 16 and source.slots.le16(2 * slot) is some(offset) and offset != 0)
  claim never panics

  match self {
    :always(shape) => shape
    :by_tag(choices) => choices[source.union_tag(slot - 1, choices.size) - 1]
  }
}

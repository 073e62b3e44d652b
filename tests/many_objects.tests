// Messages with more objects than the random ones have, so that counts pass 2^8 and positions 2^16.

import onespelling { Field, Kind, Layout, Table }
import ../bench/layouts { layout_with, table_with }
import ../demo/builder { Builder, Cell }

fn numbered_texts(count: Size, width: Size) -> List<u8> {
  var message = Builder.new()
  texts = List.filled_by(count, number => Cell.link(message.text(number.zero_pad(width))))
  root = message.table([:link(message.collection(texts))])
  message.finish(root)
}

test "a long set with two links swapped isn't canonical, wherever they are" {
  layout = layout_with([each(Kind.set(:text), :bag(:text))])
  canonical = layout.rewrite(numbered_texts(300, 3))
  expect canonical.size == 3624 and layout.is_canonical(canonical)

  // The set follows the root, which is 8 bytes.
  first_link = Int(canonical.load_le32(0)) + 12
  for at in first_link..first_link + 4 * 299 by 4 {
    var swapped = copy canonical
    swapped.store_le32(at, canonical.load_le32(at + 4) + 4)
    swapped.store_le32(at + 4, canonical.load_le32(at) - 4)
    expect not layout.is_canonical(swapped)
    expect layout.rewrite(swapped) == canonical
  }
}

test "tables that are ordered by vtables over 64 KB apart are canonical" {
  flag = Field { name: "flag", kind: :bool, if_absent: :bool(false) }
  fields = [Field { name: "text", kind: :text }].list() + List.filled(12, flag)
  layout = Layout.new("Root", [
    table_with("Root", [:list(:table("Item"))]),
    Table { name: "Item", fields },
  ])

  var message = Builder.new()
  text = Cell.link(message.text("a"))
  items = List.filled_by(4096, index => {
    Cell.link(
      message.table(
        [text].list() + List.filled_by(12, bit => { Cell.int32(i32((index >> bit) & 1)) })
      )
    )
  })

  root = message.table([:link(message.collection(items))])
  canonical = layout.rewrite(message.finish(root))
  expect canonical.size == 200_112 and layout.is_canonical(canonical)
}

// Each of these texts takes 8 bytes more than its content.
test "a result that's mostly sizes and padding isn't refused as too large" {
  expect layout_with([:list(:text)]).rewrite(numbered_texts(1000, 4)).size == 16_024
}

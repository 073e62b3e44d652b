// How a node relates to the canonical form of its value.

part of graph

pub spec fn Node.as_part(self) -> Part { Part { shape: @shape, value: @value } }

// Whether the content is the form's, apart from its links.
pub spec fn Node.is_laid_out_as(self, form: Form, content: [u8]) -> Bool {
  header = if @is_table { 4 } else { 0 }
  links_at = header + form.before.size
  links_end = links_at + 4 * @link_count
  @size == content.size == links_end + form.after.size
    and (@link_count == 0 or @links_at == links_at)
    and content[header..links_at] == form.before
    and content[links_end..] == form.after
    and @is_wide == form.is_wide
}

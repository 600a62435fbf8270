test "a lineage runs from the raw material to the form" {
  expect Form.loaf.lineage() == [:flour, :dough, :loaf]
  expect Form.wool.lineage() == [:wool]
  expect Form.wool.products() == [:scarf, :mittens]
}

test "everything but a bought tool comes from a material, and can be made within the week" {
  form = each(Form.all)
  expect form.lineage()[0].kind == :material or (form.kind == :tool and form.source() is none)
  expect form.lineage().sum(step => step.wait) <= 3
}

test "a tool is never used up, and only tools are asked for" {
  form = each(Form.all)
  expect form.kind != :tool or (form.products().is_empty() and form.wait == 0)
  if form.tool() is some(tool) { expect tool.kind == :tool }
}

test "a form has an unripe name just when it needs to wait" {
  form = each(Form.all)
  expect form.unripe_noun.is_empty() == (form.wait == 0)
}

test "a form's descendants come after what they're made from" {
  expect Form.flour.descendants() == [:dough, :loaf, :crusts, :cake, :crumbs]
  form = each(Form.all)
  if form.source() is some(source) { expect Int(source) < Int(form) }
}

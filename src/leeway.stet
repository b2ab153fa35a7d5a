// Says which fields the two records of a near match may differ in.

// They may differ in up to `max_fields`, but not in any of the `anchors`.
pub data Leeway { field_count: Size, max_fields: Size = 1, anchors: List<Size> = [] }

// Two records that differ in every field have nothing in common.
pub fn Leeway.most_fields(self) -> Int { min(@max_fields, @field_count - 1) }

pub fn Leeway.allows(self, fields: [Size]) -> Bool {
  1 <= fields.size <= @most_fields() and not fields.any(field => @anchors.has(field))
}

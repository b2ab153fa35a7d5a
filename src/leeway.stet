// Says which fields the two records of a near match may differ in.

// `anchors` are the fields that they have to agree in.
pub data Leeway { field_count: Size, anchors: List<Size> = [] }

pub fn Leeway.allows(self, fields: [Size]) -> Bool { not fields.any(field => @anchors.has(field)) }

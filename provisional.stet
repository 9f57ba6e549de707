// A collection whose new records get provisional keys, and later permanent ones. Every reference
// and compound key that mentions a provisional key follows it.

pub module

import ./keys

pub type Placeholder = keys.Placeholder

pub type RecordKey = keys.RecordKey
pub type Part = keys.Part

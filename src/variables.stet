// The values that a job's lines can refer to by name.

pub type Variables = Map<Text, Text>

// The variable that holds the trigger's own name.
pub const trigger_variable = "trigger"

// A variable that only other triggers set is empty, as it is in a CI service.
pub fn value_of(values: Variables, name: Str) -> Text { values.get(name) else "" }

// Marks a page as one child's. Lengths are in millimeters.

pub data Child { number: Int, name: Text }

pub fn Child.label(self) -> Text { "{@number}. {@name}" }

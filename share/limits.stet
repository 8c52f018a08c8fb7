// How large a quiz can be. The server enforces these, and the editor stops offering more.
pub const max_questions = 100
pub const max_choices = 6

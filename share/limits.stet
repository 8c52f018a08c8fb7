// How large a quiz can be. The server enforces these, and the editor stops offering more.
pub const max_questions = 100
pub const max_choices = 6

// How many of each student's quizzes a class can leave out of their term mark.
pub const max_drops = 3

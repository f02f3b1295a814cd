// Something wrong with a survey, in words for the person who entered it.
pub data Mistake { message: Text }

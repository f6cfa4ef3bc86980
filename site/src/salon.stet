// The hairstyle that's being worked on.
import ./hair { Hair }
import ./ideas { Idea }
import ./style { Style }

pub var current = Style {}
pub live grown = Hair.grow(@current)

pub fn try_idea(idea: Idea) { @current = idea.style(@current.skin) }

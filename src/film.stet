// What's saved about the film. state.stet has the rules that every change to it follows.
import server/store
import ../share/entries { Caption, Name }

pub data Actor { name: Name, character: Caption }

// Each table is keyed by id.
pub data Film { actors: store.Table<Text, Actor> = store.Table() }

pub Film is store.Tables

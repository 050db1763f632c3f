// What Enter and its neighbors mean while a paper is being keyed. By itself, Enter goes on to the
// next field or cell. With Ctrl, or a Mac's Command, it finishes the paper.

fn has_ctrl(key: KeyEvent) -> Bool { key.ctrl or key.meta }

pub fn is_field_step(key: KeyEvent) -> Bool { key.key == "Enter" and not has_ctrl(key) }

// The grid is one stop for the browser's Tab, so it steps on that itself. It leaves Alt to the
// shortcuts.
pub fn is_cell_step(key: KeyEvent) -> Bool {
  key.key is "Enter" | "Tab" and not has_ctrl(key) and not key.alt
}

pub fn is_save_key(key: KeyEvent) -> Bool { key.key == "Enter" and has_ctrl(key) }

// The keys that saved a form may still be held down when it has closed, and mustn't post the grid.
pub fn is_post_key(key: KeyEvent) -> Bool { is_save_key(key) and not key.repeat }

pub fn is_remove_key(key: KeyEvent) -> Bool { key.key is "Delete" | "Backspace" and has_ctrl(key) }

// Keeps Undo's steps in the browser, so that they outlast a reload or a closed tab.

// Unsaved work, as it's kept in this browser.

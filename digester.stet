// Condenses an encyclopedia's edit feed into a digest for each episode on a page.

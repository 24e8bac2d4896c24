# Recent Changes Digester
A library for Go that condenses an encyclopedia's edit feed into a digest for each episode on a page.

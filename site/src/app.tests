// A plain test can't see what a release's server would draw in a document, so this stands in for
// the tests in src/loading.tests that need --browser.
expect config.render is :in_browser

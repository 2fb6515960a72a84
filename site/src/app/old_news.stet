// A railway's news goes when it's left.
part of app

// Toasts can only be taken down by their own buttons.
task dismiss_old_news {
  restart on @session.token

  for button in document.query_selector_all(".toast[data-kind=info] button") {
    await button.click()
  }
}

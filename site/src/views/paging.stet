// A table's order, page and rows per page.
import extra/data_table { Query }
import ../dashboard

// A new selection has new rows, and those that matter most are on the first page.
pub helper paging() {
  pub var query = Query { page_size: 10 }

  pub fn set(next: Query) { @query = next }

  // The table's own `show` would also scroll to it, away from the filter that was clicked.
  task turn_back {
    restart on dashboard.week_number, dashboard.filter

    @query = @query.with_page(1)
  }
}

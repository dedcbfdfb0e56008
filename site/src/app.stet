// Cutting Around Knots divides rough boards into the parts that a joiner needs.
import ./stage { Stage }

view Page() {
  <main>
    <header class="masthead">
      <hgroup>
        <h1>"Cutting Around Knots"</h1>
        <p>
          "Paint each board's flaws and list your parts. Blemishes go only where they won't show."
        </p>
      </hgroup>
    </header>
    <Stage/>
  </main>
}

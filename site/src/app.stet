import widgets/tabs
import widgets/tooltips { Tooltips }
import ./game
import ./keys
import ./map/market_map { MarketMap }
import ./panels/advice { Advice }
import ./panels/help { Help }
import ./panels/ledger { Ledger }
import ./panels/results { Goals, Results }
import ./panels/seafront { Seafront }
import ./panels/timeline { Timeline }
import ./panels/toolbar { Toolbar }
import ./panels/week_tabs { WeekTabs }

view Page() {
  <main on.keydown={keys.press(event)}>
    <header>
      <h1>"Lights for the " <em>"Night Market"</em></h1>
      <WeekTabs/>
    </header>
    <tabs.Panel id="nights" class="board">
      <div class="scene">
        <Seafront tick={game.tick}/>
        <Timeline/>
        <MarketMap/>
      </div>
      <div class="dock">
        <Advice/>
        <Toolbar/>
      </div>
    </tabs.Panel>
    <hgroup>
      <h2>{game.tonight.title}</h2>
      <p>{game.tonight.story}</p>
    </hgroup>
    <aside>
      <Goals score={game.best?.score}/>
      if game.best is some(best) {
        <div class="best">
          <p id="best">
            "Your best is {best.score.meals} meals with {best.score.meters} m of cable."
          </p>
          if best.cables is not none {
            <button class="small" disabled={not game.can_lay_best} on.click={game.lay_best_plan()}>
              "Lay my best plan"
            </button>
          }
        </div>
      }
      <Ledger/>
      <Help/>
    </aside>
    if game.phase == :over { <Results/> }
    <Tooltips popup_class="tip"/>
  </main>
}

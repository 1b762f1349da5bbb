// The main screen: the answers so far, and then the next question or the verdict.
import ./app { Layout }
import ./bench
import ./bench_figure { BenchFigure }
import ./case { Case, Verdict }
import ./log_form { LogForm }
import ./question_cards { DimensionCard, FinishCard, MateCard, SizeCard, WithinDrawingCard }
import ./shop
import ./transcript { Transcript }
import ./verdict_card { VerdictCard }
import ./warnings { interview_warnings }
import ./words { asked_for }
import ./worksheet { Worksheet }

view InterviewScreen() at "/" in Layout {
  <title>"Rework, Pair or Scrap"</title>
  <main class="bench">
    <div class="conversation">
      <Transcript shows_job={bench.advice is none | some(:ask(_, _))}/>
      match bench.stage {
        :which_dimension => <DimensionCard/>
        :what_size(dimension) => <SizeCard dimension={dimension}/>
        :within_drawing(dimension, size) => <WithinDrawingCard dimension={dimension} size={size}/>
        :what_finish(_, _) => <FinishCard/>
        :weighing(case) => <Weighing case={case}/>
      }
    </div>
    <aside><BenchFigure/></aside>
  </main>
}

view Weighing(case: Case) {
  advice = bench.advice else return

  match advice {
    :ask(_, question) => <MateCard key={asked_for(question)} case={case} question={question}/>
    :save(_, verdict) => <Decision case={case} verdict={verdict}/>
    :scrap => <Decision case={case} verdict={:scrap}/>
  }

  <Worksheet
    key={advice.route().name}
    case={case}
    spares={shop.free_spares}
    advice={advice}
    on.choose={bench.choose_route(value)}
  />
}

view Decision(case: Case, verdict: Verdict) {
  warnings = interview_warnings(case, verdict, shop.free_spares, shop.tickets)

  <VerdictCard case={case} verdict={verdict} warnings={warnings}>
    <LogForm case={case} verdict={verdict}/>
  </VerdictCard>
}

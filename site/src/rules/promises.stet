// What an order has to be, in the terms that the claims about a mix use. None of this runs.
//
// Some of these look like copies of the code that they judge. They have to stay apart from it, or
// one slip would change both.
import ./calendar { Day, Period }
import ./chance { Booking, Chance, day_chance, day_chances, one_percent, period_chance }
import ./cost { scenes_a_pass, scenes_for }
import ./moves { Move }
import ./need { Need }
import ./satellites { Satellite }
import ./sky { Percent }

part promises/orders
part promises/coverage
part promises/costs
part promises/budgets
part promises/dropped_passes
part promises/moves
part promises/gaps

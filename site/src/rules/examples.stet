// Some questions to start from.
import ./calendar { Month }
import ./need { Need }
import ./question { Question }

pub table Example | ministry: Str     | title: Str {
  maize           | "Agriculture"     | "Is the maize failing?"
  road            | "Works"           | "Is the new road being built?"
  flood           | "Disaster relief" | "Where has the river flooded?"
  forest          | "Forestry"        | "Who is clearing the forest?"
  town            | "Housing"         | "How fast is the town growing?"
  grazing         | "Livestock"       | "Is there grass for the herds?"
}

pub fn Example.question(self) -> Question {
  need = match self {
    :maize => Need {
      subject_meters: 30,
      needs_color: true,
      pace: :five_days,
      place: :ashanti,
      width_km: 50,
      length_km: 50,
      months: Set.of([:mar, :apr, :may, :jun, :jul, :aug, :sep, :oct]),
      confidence: 80,
    }
    :road => Need {
      subject_meters: 10,
      needs_color: false,
      pace: :ten_days,
      place: :ethiopia,
      width_km: 10,
      length_km: 90,
      months: Set.of([:apr, :may, :jun, :jul, :aug, :sep, :oct]),
      confidence: 80,
    }
    :flood => Need {
      subject_meters: 200,
      needs_color: false,
      pace: :three_days,
      place: :benue,
      width_km: 20,
      length_km: 50,
      months: Set.of([:aug, :sep, :oct]),
      confidence: 90,
    }
    :forest => Need {
      subject_meters: 60,
      needs_color: false,
      pace: :ten_days,
      place: :congo,
      width_km: 100,
      length_km: 100,
      months: Set.of(Month.all),
      confidence: 90,
    }
    :town => Need {
      subject_meters: 5,
      needs_color: false,
      pace: :month,
      place: :kigali,
      width_km: 20,
      length_km: 20,
      months: Set.of([:feb, :may, :aug, :nov]),
      confidence: 80,
    }
    :grazing => Need {
      subject_meters: 1000,
      needs_color: true,
      pace: :ten_days,
      place: :shebelle,
      width_km: 300,
      length_km: 400,
      months: Set.of([:mar, :apr, :may, :oct, :nov, :dec]),
      confidence: 90,
    }
  }

  Question { need }
}

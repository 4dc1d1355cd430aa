// Names for the simulated customers.
import ./cities { City }

// Seven given names and eight family names are stepped through together, so a name only comes round
// again after 56 others.
pub fn name_in(city: City, number: Int) -> Text {
  "{word_at(given_names(city), number)} {word_at(family_names(city), number)}"
}

fn word_at(text: Str, number: Int) -> Str {
  words = text.words().list()
  words[number.floor_mod(words.size)]
}

table given_names(city: City) -> Str {
  :san_francisco => "Maya Ethan Zoe Marcus Nora Theo June"
  :mexico_city   => "Ximena Diego Paola Emilio Renata Iker Sofía"
  :sao_paulo     => "Bia Caio Luana Davi Yara Otávio Clara"
  :berlin        => "Lena Felix Ayla Moritz Greta Emre Paula"
  :cairo         => "Nour Omar Salma Karim Laila Youssef Dina"
  :mumbai        => "Priya Arjun Meera Kabir Anaya Rohan Tara"
  :jakarta       => "Putri Budi Sari Agus Dewi Rizky Intan"
  :tokyo         => "Yui Kenji Aoi Sora Mei Takumi Rin"
  :sydney        => "Isla Lachlan Ruby Ned Matilda Angus Kirra"
}

table family_names(city: City) -> Str {
  :san_francisco => "Chen Brooks Okafor Reed Nguyen Walsh Park Ellis"
  :mexico_city   => "Ortiz Vega Robles Luna Ibarra Solís Ríos Campos"
  :sao_paulo     => "Souza Lima Prado Rocha Teles Moraes Nunes Dias"
  :berlin        => "Vogel Krause Yilmaz Brandt Winter Lang Roth Seidel"
  :cairo         => "Hassan Farouk Mansour Saleh Naguib Adel Zaki Fahmy"
  :mumbai        => "Shah Patil Desai Iyer Khan Mehta Rao Joshi"
  :jakarta       => "Wijaya Santoso Halim Pratama Lubis Utama Siregar Gunawan"
  :tokyo         => "Sato Mori Ito Kondo Abe Hayashi Ono Ueda"
  :sydney        => "Kelly Tran Doyle Hart Russo Webb Nash Murray"
}

expect City.all.all(city => Set.of(List.filled_by(56, number => name_in(city, number))).size == 56)

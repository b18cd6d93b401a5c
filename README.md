# Market Day Roadshow

An HTTP service that books a demonstration van into villages on their market days, and fills the
dates between firm visits with a tour that the van can drive.
